// The part of the picture that never moves: the tiles, their border and the ledges.
import ../rules/geometry { Point }
import ../rules/layout
import ../rules/scatter { scatter }
import ../rules/wall { Wall }
import ./paint { Mark, Paint }
import ./path

const tile = layout.line_height / 4.0
const joint = 2.4
const border = 32.0
const ledge_height = 13.0
const glazes = [Paint.pistachio, Paint.pink, Paint.butter]

pub fn marks(wall: Wall) -> List<Mark> { field(wall) + ledges(wall) + frame(wall) }

// The glazes run in chevrons, which meet in the middle of the wall.
fn field(wall: Wall) -> List<Mark> {
  var glazed = glazes.map(glaze => Mark(glaze, ""))
  var pale = "", glints = ""
  first_ledge = (wall.line_tops.first() else 0.0) + layout.ledge_y
  for row in 0..=tiles_in(wall.height) {
    for column in -tiles_in(wall.width / 2.0)..=tiles_in(wall.width / 2.0) {
      corner = Point(column_left(wall, column), first_ledge.floor_mod(tile) + F64(row - 1) * tile)
      square = tile_at(corner, Point(tile, tile))
      glazed[(row + column.abs()) % glazes.size].path.add(square)
      if scatter(row, column) < 0.4 { pale.add(square) }
      glints.add("M{path.pair(corner + Point(6.5, 18.0))}v-7.5q0 -4 4 -4h13")
    }
  }

  grout = Mark(:grout, "M0 0H{wall.width}V{wall.height}H0Z")
  [grout] + glazed + [Mark(:pale_glaze, pale), Mark(:glaze_glint, glints)]
}

fn ledges(wall: Wall) -> List<Mark> {
  var shadows = "", liners = "", glints = ""
  for top in wall.line_tops {
    y = top + layout.ledge_y - joint
    shadows.add("M0 {y + joint}H{wall.width}v{ledge_height + 3.0}H0Z")
    for column in -tiles_in(wall.width / 2.0)..=tiles_in(wall.width / 2.0) by 2 {
      corner = Point(column_left(wall, column) + tile / 2.0, y)
      liners.add(tile_at(corner, Point(2.0 * tile, ledge_height + joint)))
      glints.add("M{path.pair(corner + Point(9.0, 5.0))}h58m7 0h6")
    }
  }

  [Mark(:shadow, shadows), Mark(:ledge, liners), Mark(:glaze_glint, glints)]
}

// Each tile of the border has a toadstool on it. They're stretched a little to fit the wall.
fn frame(wall: Wall) -> List<Mark> {
  (across, down) = (border_tiles_in(wall.width), border_tiles_in(wall.height))
  size = Point(wall.width / F64(across), wall.height / F64(down))
  var bed = "", squares = ""
  var toadstools: List<Mark> = [Mark(:border_rose, ""), Mark(:border_cream, "")]
  for row in 0..down {
    for column in 0..across {
      if 0 < row < down - 1 and 0 < column < across - 1 { continue }
      corner = Point(F64(column) * size.x, F64(row) * size.y)
      bed.add(path.rounded_box(corner - Point(2.0, 2.0), size + Point(4.0, 4.0), 1.0))
      squares.add(tile_at(corner, size))
      toadstools[(row + column) % 2].path.add(toadstool(corner + size * 0.5))
    }
  }

  [Mark(:grout, bed), Mark(:border, squares)] + toadstools
}

fn toadstool(centre: Point) -> Text {
  "M{path.pair(centre + Point(-9.0, 1.5))}a9 10 0 0 1 18 0h-6.8l1 7h-6.4l1 -7Z"
}

fn tile_at(corner: Point, size: Point) -> Text {
  path.rounded_box(corner + Point(joint, joint) * 0.5, size - Point(joint, joint), 4.0)
}

// Column 0 is in the middle of the wall.
fn column_left(wall: Wall, column: Int) -> F64 { wall.width / 2.0 + (F64(column) - 0.5) * tile }

fn tiles_in(length: F64) -> Int { (length / tile).ceil().to_int_clamped() }

// The number is odd, so that all four corners match.
fn border_tiles_in(length: F64) -> Int { (length / border / 2.0).floor().to_int_clamped() * 2 + 1 }
