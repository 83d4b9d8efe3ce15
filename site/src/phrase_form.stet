// The field where the phrase is typed.
import ./rules/field { Input, Overflow, longest, most_code_units }
import ./studio

pub view PhraseForm() {
  missing = studio.chosen.phrase.missing
  bare = studio.chosen.phrase.bare

  <form class="phrase" on.submit={studio.play_from_start()}>
    <label>
      "Your phrase"
      <input
        id="phrase"
        value={studio.chosen.text}
        on.input={write(value, event)}
        maxlength={most_code_units}
        placeholder="Type something to grow"
        autocomplete="off"
        enterkeyhint="go"
        aria-describedby="crop stress"
      />
    </label>
    <p id="stress" class="hint">"Type _word_ to underline it"</p>
    <p id="crop" class="hint">
      if studio.overflow is some(overflow) {
        <span class="limit danger" role="alert">{note_on_limit(overflow)}</span>
      }
      if not bare.is_empty() { <span class="bare">{note_on_accents(bare)}</span> }
      if not missing.is_empty() {
        <span class="danger">"No mushroom grows {missing.join(" ")}, so that's left out."</span>
      } else if studio.grown.families.is_empty() {
        "The wall is bare until you type a word."
      } else {
        mushrooms = studio.grown.mushrooms().size.with_noun("mushroom", "mushrooms")
        "{mushrooms} in {studio.chosen.phrase.words.size.with_noun("patch", "patches")}"
      }
    </p>
    <button type="button" class="link" on.click={studio.try_another()}>"Try another"</button>
  </form>
}

fn note_on_limit(overflow: Overflow) -> Text {
  match overflow {
    :cut => "The new text was cut at the limit of {longest} characters."
    :refused => "There's no room for more, since the limit is {longest} characters."
  }
}

fn note_on_accents(bare: [Text]) -> Text {
  last = bare.size - 1
  if last == 0 { return "{bare[0]} grows without its accent." }
  "{bare[..last].join(", ")} and {bare[last]} grow without their accents."
}

fn write(text: Str, event: TextEvent) {
  entry =
    studio.write(Input { text, caret: event.selection?.1 else text.size, inserted: event.text })
  if entry.overflow is not none { Window.place_caret("phrase", entry.before) }
}
