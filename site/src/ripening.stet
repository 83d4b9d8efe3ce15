// Choosing which patches ripen first, and what the wall will say along the way.
import icons { Icon }
import extra/sortable { Sortable }
import ./picture { Plan }
import ./rules/family { bowing_ms }
import ./rules/order { Beat, Hold, longest_hold }
import ./studio

live turns_over = studio.grown.turns.count(turn => turn.end <= studio.time)

pub view Ripening() {
  if studio.chosen.phrase.words.size < 2 {
    <p class="hint ripening">"With two words or more, you can choose which patch ripens first."</p>
    return
  }

  <section class="ripening" aria-label="Ripening">
    <h2>"Ripens" <small>"Drag, join or part"</small></h2>
    <Plan/>
    <Sortable
      class="patches"
      label="The beats, in the order that they ripen"
      flow={:across}
      items={studio.chosen.order.beats}
      id={beat => beat.patches[0]}
      name={beat => words_of(beat.patches)}
      on.move={studio.move_beat(value.from.index, value.to.index)}
    >
      view row(beat) { <Words beat={beat}/> }
    </Sortable>
    <h2>"Reads"</h2>
    <Readings/>
  </section>
}

// One button joins a word to the next and parts them again, so it keeps the focus as it does
// either.
view Words(beat: Beat) {
  beats = studio.chosen.order.beats
  index = beats.find(beat) else return

  <span class="beat glaze-{beat.patches[0] % 3}">
    for i, patch in beat.patches key patch {
      is_joined = i + 1 < beat.patches.size
      next = if is_joined { beat.patches.get(i + 1) } else { beats.get(index + 1)?.patches[0] }
      <span class="member">
        <Word patch={patch}/>
        if next is some(neighbour) {
          <button
            class="plain seam"
            class.open={not is_joined}
            aria-label={seam_label(is_joined, word_of(patch), word_of(neighbour))}
            data-tip={if is_joined { "Part" } else { "Join" }}
            on.click={if is_joined { studio.part(index, i + 1) } else { studio.join(index) }}
          >
            <Icon name={if is_joined { icons.scissors } else { icons.link_2 }}/>
          </button>
        }
      </span>
    }
  </span>
}

view Word(patch: Int) {
  <span
    class="word"
    tabindex="0"
    on.pointerenter={studio.point_at(patch)}
    on.pointerleave={studio.point_at(none)}
    on.focus={studio.focus_on(patch)}
    on.blur={studio.focus_on(none)}
  >
    <Spelling patch={patch}/>
  </span>
}

view Spelling(patch: Int) {
  if studio.chosen.phrase.underlined.has(patch) {
    <u>{word_of(patch)}</u>
  } else {
    {word_of(patch)}
  }
}

fn seam_label(is_joined: Bool, word: Str, next: Str) -> Text {
  if is_joined { "Part {word} from {next}" } else { "Join {word} and {next}" }
}

// The list may still ask about a patch that has just been deleted from the phrase.
fn word_of(patch: Int) -> Text { studio.chosen.phrase.words.get(patch)?.text else "" }

fn words_of(patches: [Int]) -> Text { patches.map(patch => word_of(patch)).join(" ") }

// Pressing a reading goes to the moment when the wall says it, which is where its hold starts.
view Readings() {
  <ol class="readings">
    for i, turn in studio.grown.turns key i {
      <li>
        <button
          class="plain"
          aria-current={if i + 1 == @turns_over { "step" }}
          on.click={studio.scrub_to(studio.timing.ticks_at(turn.end + bowing_ms))}
        >
          for place, patch in studio.chosen.reading(i) key patch {
            if place > 0 { " " }
            if turn.beat.patches.has(patch) {
              <b><Spelling patch={patch}/></b>
            } else {
              <Spelling patch={patch}/>
            }
          }
        </button>
        if i + 1 < studio.grown.turns.size { <HoldChooser index={i} hold={turn.beat.hold}/> }
      </li>
    }
  </ol>
}

view HoldChooser(index: Size, hold: Hold) {
  <select
    class.held={hold > 0}
    aria-label="Hold “{words_of(studio.chosen.reading(index))}”"
    value={Int(hold)}
    on.change={studio.hold(index, Hold.of(value) else return)}
  >
    for seconds in 0..=longest_hold {
      <option value={seconds}>
        if seconds == 0 { "No hold" } else { "Hold {seconds} s" }
      </option>
    }
  </select>
}
