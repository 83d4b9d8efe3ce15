// The enamel under one letter or underline, as a grid of cells that are wet or dry. A cell is half
// a millimetre square and the hollows are 4 mm deep, so a cell holds exactly one microlitre.
import ./geometry { Point }
import ./hollow { Hollow }
import ./outline { Outline }

const cells_per_mm = 2.0
pub const microlitres_per_square_mm = cells_per_mm * cells_per_mm

// The grid has room for the tallest glyph, and a margin on each side for the thickest stroke.
const corner = Point(-16.0, -68.0)
const rows = 424

// A cell is tested off its centre, where no straight edge of a stroke can fall exactly. It's off
// the diagonals too, or a dot's cells would come eight at a time, and a small one be miscounted.
const test_point = Point(0.37, 0.22)

pub type Enamel { pub readonly columns: Size, pub readonly cells: List<Bool> }
  claim @cells.size == @columns * rows

// The width of a grid that has room for these hollows.
pub fn columns_for(hollows: [Hollow]) -> Size {
  var right = 0.0
  for hollow in hollows { right = max(right, hollow.stroke.track.right_edge()) }
  ((right - 2.0 * corner.x) * cells_per_mm).ceil().to_int_clamped(0)
}

pub fn Enamel.new(columns: Size) -> Enamel {
  claim result.columns == columns
  claim every is_wet in result.cells { not is_wet }

  Enamel { columns, cells: List.filled(columns * rows, false) }
}

pub fn Enamel.wet_cells(self) -> Int { @cells.count(is_wet => is_wet) }

// Wets all that's inside the outline, and returns the ink that it took. Enamel that's wet already
// takes none, so a place where two strokes cross is paid for once.
pub fn Enamel.flood(edit self, outline: Outline) -> Size {
  claim @wet_cells() == old @wet_cells() + result and @columns == old @columns
  claim every cell in 0..@cells.size {
    @cells[cell] == ((old @cells)[cell] or covers(outline, @columns, cell))
  }

  claim result == newly_wet(old @cells, @cells)

  var ink: Size = 0
  for (from, to) in runs_inside(outline, @columns) {
    for cell in from..to {
      if not @cells[cell] {
        @cells[cell] = true
        ink += 1
      }
    }
  }

  ink
}

pub spec fn cell_count(hollows: [Hollow]) -> Int { columns_for(hollows) * rows }

// The claims rely on `runs_inside` to find the cells that an outline covers. That's only tested.
pub spec fn covers(outline: Outline, columns: Size, cell: Int) -> Bool {
  opaque
  if runs_inside(outline, columns) returns runs { is_in_a_run(runs, cell) }
}

spec fn is_in_a_run(runs: [(Int, Int)], cell: Int) -> Bool {
  any run in runs { run.0 <= cell < run.1 }
}

pub spec fn newly_wet(before: [Bool], after: [Bool]) -> Int {
  require before.size == after.size

  range_list(0, after.size).count(cell => after[cell] and not before[cell])
}

// Reading the cells in order, the outline's crossings lead into it and out of it by turns.
fn runs_inside(outline: Outline, columns: Size) -> List<(Int, Int)> {
  corners = outline.polygon().map(point => on_grid(point))
  var crossings = List<Int>()
  for i, a in corners {
    b = corners[(i + 1) % corners.size]
    for row in next_whole(min(a.y, b.y), rows)..next_whole(max(a.y, b.y), rows) {
      x = a.x + (b.x - a.x) * (F64(row) - a.y) / (b.y - a.y)
      crossings.push(row * columns + next_whole(x, columns))
    }
  }

  crossings.sort()
  List.filled_by(crossings.size / 2, i => (crossings[2 * i], crossings[2 * i + 1]))
}

fn on_grid(point: Point) -> Point { (point - corner) * cells_per_mm - test_point }

fn next_whole(position: F64, limit: Size) -> Int {
  position.ceil().to_int(0, limit) else panic("a glyph is larger than the enamel")
}
