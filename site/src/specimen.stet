// The card that describes the mushroom that was touched.
import icons { Icon }
import ./art/paint { Mark }
import ./art/path
import ./art/portrait
import ./art/scene { Layer }
import ./picture { Marks, Member }
import ./rules/family { Family, Mushroom }
import ./studio
import ./units { microlitres }

pub view Specimen() {
  <section class="specimen" aria-label="The mushroom that you touched">
    if studio.picked is some(pick) {
      family = studio.grown.families[pick.family]
      mushroom = family.mushrooms[pick.member]
      time = mushroom.own_time(studio.time)
      <Portrait family={family} mushroom={mushroom} time={time}/>
      <div>
        <h2 aria-live="polite" class.of-word={family.motif.is_named_by_a_word()}>
          "The {mushroom.hollow.stroke.name} of “{family.motif.name()}”"
        </h2>
        <p class="hint">{kinship(family, pick.member)}</p>
        <Measures mushroom={mushroom} time={time}/>
      </div>
    } else {
      <div class="invitation">
        <h2>"Touch any cap"</h2>
        <p class="hint">
          "See its measure of ink and the stroke it will become. Or touch a puddle, to trace it back to its drips."
        </p>
      </div>
    }
    <Stepper/>
  </section>
}

fn kinship(family: Family, member: Int) -> Text {
  family_size = family.mushrooms.size
  if family_size == 1 { return "All of it, from one mushroom" }

  // What has one name may take several strokes of the pen, as a circumflex does.
  names = family.mushrooms.map(it => it.hollow.stroke.name)
  part = names[..=member].count(name => name == names[member])
  parts = names.count(name => name == names[member])
  share = if parts == 1 { "All of it" } else { "Part {part} of {parts}" }
  if family.motif.is_shown_whole() { "{share}, in a family of {family_size}" } else { share }
}

// The mushroom alone, in front of a faint copy of its motif.
view Portrait(family: Family, mushroom: Mushroom, time: Int) {
  live frame = portrait.frame(family, mushroom, studio.grown.thickness)

  thickness = studio.grown.thickness
  whole = family.mushrooms.map(it => path.of(it.hollow.puddle(thickness, 1.0))).join("")

  <svg
    viewBox={path.pairs([@frame.0, @frame.1])}
    aria-hidden="true"
    stroke-linecap="round"
    stroke-linejoin="round"
  >
    <Marks marks={[Mark(:shadow, whole)]}/>
    for layer in [Layer.stalks, :puddles, :drips, :shine, :gloss, :caps] {
      <Member layer={layer} mushroom={mushroom} thickness={thickness} time={time}/>
    }
    <Marks marks={scene.tracing(mushroom, thickness, time)}/>
  </svg>
}

view Measures(mushroom: Mushroom, time: Int) {
  <dl class="figures measures">
    <div><dt>"Its measure"</dt><dd>{microlitres(mushroom.measure())}</dd></div>
    <div><dt>"In the cap"</dt><dd>{microlitres(mushroom.in_cap(time))}</dd></div>
    <div><dt>"In its puddle"</dt><dd>{microlitres(mushroom.in_puddle(time))}</dd></div>
  </dl>
  <p class="hint landed">"{mushroom.drips_landed(time)} of {mushroom.drips.size} drips landed"</p>
}

// This reaches every mushroom without a pointer.
view Stepper() {
  is_bare = studio.grown.families.is_empty()

  <footer>
    <button
      class="ghost small"
      aria-label="Previous cap"
      disabled={is_bare}
      on.click={studio.pick_along(-1)}
    >
      <Icon name={icons.chevron_left}/>"Previous"
    </button>
    <button
      id="next-cap"
      class="ghost small"
      aria-label="Next cap"
      disabled={is_bare}
      on.click={studio.pick_along(1)}
    >
      "Next"<Icon name={icons.chevron_right}/>
    </button>
    if studio.picked is not none {
      <button class="ghost small end" on.click={let_go()} on.keydown.escape={let_go()}>
        "Let go"
      </button>
    }
  </footer>
}

// Its button goes when the mushroom does, and would take the focus with it.
fn let_go() {
  studio.touch(none)
  Window.focus("next-cap")
}
