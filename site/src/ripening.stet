// Choosing which patches ripen first, and what the wall will say along the way.
import extra/sortable { Sortable }
import ./rules/wall { bowing_ms }
import ./studio

live turns_over = studio.grown.turns.count(turn => turn.end <= studio.time)

pub view Ripening() {
  if studio.chosen.phrase.words.size < 2 {
    <p class="hint ripening">"With two words or more, you can choose which patch ripens first."</p>
    return
  }

  <section class="ripening" aria-label="Ripening">
    <h2>"Ripens" <small>"Drag to reorder"</small></h2>
    <Sortable
      class="patches"
      label="The patches, in the order that they ripen"
      flow={:across}
      items={studio.chosen.order.beats}
      id={beat => beat.patches[0]}
      name={beat => words_of(beat.patches)}
      on.move={studio.move_beat(value.from.index, value.to.index)}
    >
      view row(beat) {
        for patch in beat.patches {
          <span class="word glaze-{patch % 3}">{word_of(patch)}</span>
        }
      }
    </Sortable>
    <h2>"Reads"</h2>
    <Readings/>
  </section>
}

// The list may still ask about a patch that has just been deleted from the phrase.
fn word_of(patch: Int) -> Text { studio.chosen.phrase.words.get(patch)?.text else "" }

fn words_of(patches: [Int]) -> Text { patches.map(patch => word_of(patch)).join(" ") }

// Pressing a reading goes to the moment when the wall says it.
view Readings() {
  <ol class="readings">
    for i, turn in studio.grown.turns key i {
      <li>
        <button
          class="plain"
          aria-current={if i + 1 == @turns_over { "step" }}
          on.click={studio.scrub_to(turn.end + bowing_ms)}
        >
          {words_of(studio.chosen.reading(i))}
        </button>
      </li>
    }
  </ol>
}
