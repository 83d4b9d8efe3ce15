// The field where the phrase is typed.
import ./rules/phrase
import ./studio

pub view PhraseForm() {
  missing = studio.chosen.phrase.missing

  <form class="phrase" on.submit={studio.play_from_start()}>
    <label>
      "Your phrase"
      <input
        value={studio.chosen.text}
        on.input={studio.write(value)}
        maxlength={phrase.longest}
        placeholder="Type something to grow"
        autocomplete="off"
        enterkeyhint="go"
        aria-describedby="crop"
      />
    </label>
    <p id="crop" class="hint">
      if not missing.is_empty() {
        <span class="danger">"No mushroom grows {missing.join(" ")}, so that's left out."</span>
      } else if studio.grown.letters.is_empty() {
        "The wall is bare until you type a word."
      } else {
        mushrooms = studio.grown.mushrooms().size.with_noun("mushroom", "mushrooms")
        "{mushrooms} in {studio.grown.turns.size.with_noun("patch", "patches")}"
      }
    </p>
    <button type="button" class="link" on.click={studio.try_another()}>"Try another"</button>
  </form>
}
