// Draws the wall.
import extra/zoomable { Zoomable }
import extra/zoomable/zoom { Zoom }
import ./art/paint { Mark }
import ./art/path
import ./art/plot
import ./art/scene { Layer }
import ./art/tiles
import ./rules/family { Family, Mushroom }
import ./rules/hollow { Thickness }
import ./rules/pick { Pick }
import ./studio
import ./units { microlitres }

pub view Picture() {
  var closeness = Zoom()

  // A new phrase is shown whole.
  task zoom_out {
    restart on studio.chosen.text

    @closeness = Zoom()
  }

  <div class="frame" style.--height-ratio={studio.chosen.format.height_ratio}>
    <Zoomable label="The wall" zoom={edit @closeness}><Drawing/></Zoomable>
    <Tag/>
  </div>
}

// On a phone the mushroom's card may be off the screen, so its measure is repeated by the wall.
view Tag() {
  pick = studio.picked else return
  mushroom = studio.grown.families[pick.family].mushrooms[pick.member]

  <p class="tag" aria-hidden="true">
    "{microlitres(mushroom.measure())} for the {mushroom.hollow.stroke.name}"
  </p>
}

view Drawing() {
  wall = studio.grown

  <svg
    id="wall"
    viewBox="0 0 {wall.width} {wall.height}"
    role="img"
    aria-label="A tiled wall of ink caps, which melt into your phrase"
    stroke-linecap="round"
    stroke-linejoin="round"
  >
    <Marks marks={tiles.marks(wall)}/>
    <Plot/>
    for layer in Layer.all { <WallLayer layer={layer}/> }
    <Tracing/>
  </svg>
}

view Plot() {
  patch = studio.marked else return

  <Marks marks={[Mark(:plot, plot.of(studio.grown, patch))]}/>
}

// On a phone the wall is off the screen when the Ripens row is on it, so the row has this plan.
pub view Plan() {
  wall = studio.grown

  <svg class="plan" viewBox="0 0 {wall.width} {wall.height}" aria-hidden="true">
    <Marks marks={studio.chosen.order.patches.map(patch => Mark(:shadow, plot.of(wall, patch)))}/>
    <Plot/>
  </svg>
}

view Tracing() {
  pick = studio.picked else return
  family = studio.grown.families[pick.family]

  <g class="tracing" transform="translate({path.pair(family.origin)})">
    <Marks
      marks={scene.tracing(family.mushrooms[pick.member], studio.grown.thickness, studio.time)}
    />
  </g>
}

// Each family and mushroom is given a time that stands still while it does. So only those that are
// melting are drawn again at each frame.
view WallLayer(layer: Layer) {
  wall = studio.grown

  <g class="layer {layer.name}">
    for i, family in wall.families key i {
      <FamilyLayer
        layer={layer}
        family={family}
        thickness={wall.thickness}
        time={@family_times[i]}
        on.touch={studio.touch(Pick { family: i, member: value })}
      />
    }
  </g>
}

live family_times = studio.grown.families.map(family => family.own_time(studio.time))

view FamilyLayer(layer: Layer, family: Family, thickness: Thickness, time: Int, on.touch: Int) {
  <g transform="translate({path.pair(family.origin)})">
    for i, mushroom in family.mushrooms key i {
      <Member
        layer={layer}
        mushroom={mushroom}
        thickness={thickness}
        time={mushroom.own_time(time)}
        on.click={on.touch(i)}
      />
    }
  </g>
}

// A mushroom takes no focus. The keyboard reaches it by the buttons on its card.
pub view Member(layer: Layer, mushroom: Mushroom, thickness: Thickness, time: Int, ...g) {
  <g role="presentation" transform={scene.place(layer, mushroom, time).transform()} ...>
    <Marks marks={scene.marks(layer, mushroom, thickness, time)}/>
  </g>
}

pub view Marks(marks: [Mark]) {
  for i, mark in marks key i {
    <path
      class={mark.paint.name}
      d={mark.path}
      fill={mark.paint.fill}
      stroke={mark.paint.stroke}
      stroke-width={mark.paint.stroke_width}
    />
  }
}
