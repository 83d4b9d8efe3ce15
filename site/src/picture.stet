// Draws the wall.
import ./art/paint { Mark }
import ./art/tiles
import ./studio

pub view Picture() {
  wall = studio.grown

  <svg
    id="wall"
    viewBox="0 0 {wall.width} {wall.height}"
    role="img"
    aria-label="A tiled wall of ink caps, which melt into your phrase"
    stroke-linecap="round"
    stroke-linejoin="round"
  >
    <Marks marks={tiles.marks(wall)}/>
  </svg>
}

pub view Marks(marks: [Mark]) {
  for i, mark in marks key i {
    <path
      class={mark.paint.name}
      d={mark.path}
      fill={mark.paint.fill}
      stroke={mark.paint.stroke}
      stroke-width={mark.paint.stroke_width}
    />
  }
}
