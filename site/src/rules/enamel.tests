import unicode
import ./hollow { Thickness }
import ./pen
import ./specimens { hollows_of, symbols }

fn rectangle(width: F64, height: F64) -> Outline {
  halves = [(0, 0), (1, 0), (2, 0), (2, 1), (2, 2), (1, 2), (0, 2), (0, 1)]
  outline.through(halves.map(((x, y)) => Point(F64(x) * width, F64(y) * height) * 0.5))
}

test "ink that crosses wet enamel is counted once" {
  var enamel = Enamel(280)
  expect enamel.flood(rectangle(30.0, 10.0)) == 1200
  expect enamel.flood(rectangle(10.0, 20.0)) == 400
  expect enamel.flood(rectangle(10.0, 20.0)) == 0
  expect enamel.wet_cells() == 1600
}

test "enamel can be as wide as a wall" {
  line = pen.strokes("line: 0,0 2000,0")[0]
  var enamel = Enamel(columns_for([Hollow { stroke: line, from: 0.0, to: 2000.0, delay: 0 }]))
  expect enamel.flood(rectangle(2010.0, 10.0)) == 80_400
}

// The rest of this file fills every letter at every thickness, and counts its holes and its pieces.

// A hole only counts as open if a square of 6 mm fits in it.
const open_cells = 12

data Anatomy { pieces: Int = 0, open_holes: Int = 0, pinholes: Int = 0 }

// A cedilla hangs from its letter. An accent stands clear of it, and replaces any dot that it had.
fn expected_anatomy(text: Str) -> Anatomy {
  var parts = List<Char>()
  for part in unicode.nfd(text).chars { parts.push(part) }
  [letter, mark] = parts else return plain_anatomy(text)
  plain = Anatomy { ..plain_anatomy("{letter}"), pieces: 1 }
  match mark {
    '\u{327}' => plain
    '\u{308}' => Anatomy { ..plain, pieces: plain.pieces + 2 }
    '\u{30a}' => Anatomy { pieces: plain.pieces + 1, open_holes: plain.open_holes + 1 }
    else => Anatomy { ..plain, pieces: plain.pieces + 1 }
  }
}

fn plain_anatomy(symbol: Str) -> Anatomy {
  open_holes = if "B8&Øøæœ%$".contains(symbol) {
    2
  } else if "ADOPQRÆŒabdegopq0469#@♥❤".contains(symbol) {
    1
  } else {
    0
  }

  pieces = if "…%".contains(symbol) { 3 } else if "ij:;!?¡¿=\"“”".contains(symbol) { 2 } else { 1 }
  Anatomy { pieces, open_holes }
}

fn anatomy(text: Str, thickness: Thickness) -> Anatomy {
  hollows = hollows_of(text)
  var enamel = Enamel(columns_for(hollows))
  for piece in hollows { _ = enamel.flood(piece.puddle(thickness, 1.0)) }

  var seen = List.filled(enamel.cells.size, false), found = Anatomy {}
  _ = enamel.region(0, edit seen)  // This is the wall around the letter.
  for cell, is_wet in enamel.cells {
    if seen[cell] { continue }
    region = enamel.region(cell, edit seen)
    if is_wet {
      found.pieces += 1
    } else if region.any(top_left => enamel.is_open_at(top_left)) {
      found.open_holes += 1
    } else {
      found.pinholes += 1
    }
  }

  found
}

// All the cells that are joined to this one, and are as wet or dry as it is.
fn Enamel.region(self, start: Int, edit seen: List<Bool>) -> List<Int> {
  var region: List<Int> = [start], done = 0
  columns = @columns
  seen[start] = true
  while done < region.size {
    for step in [-1, 1, -columns - 1, -columns, -columns + 1, columns - 1, columns, columns + 1] {
      next = region[done] + step
      if @cells.get(next) == @cells[start] and not seen[next] {
        seen[next] = true
        region.push(next)
      }
    }

    done += 1
  }

  region
}

fn Enamel.is_open_at(self, top_left: Int) -> Bool {
  for row in 0..open_cells {
    left = top_left + row * @columns
    if @cells[left..left + open_cells].has(true) { return false }
  }

  true
}

test "finished letters keep their holes open and their dots apart" {
  set_time_limit(5m)
  var faults = List<Text>()
  for symbol in symbols() {
    for thickness in hollow.thinnest..=hollow.thickest {
      found = anatomy(symbol, thickness)
      if found != expected_anatomy(symbol) { faults.push("{symbol} at {thickness} mm: {found}") }
    }
  }

  expect faults.join("; ") == ""
}

test "accents stay clear of their letters" {
  (text, pieces, open_holes) = each(
    ("é", 2, 1),
    ("à", 2, 1),
    ("ô", 2, 1),
    ("î", 2, 0),
    ("ï", 3, 0),
    ("Ü", 3, 0),
    ("ñ", 2, 0),
    ("Š", 2, 0),
    ("Å", 2, 2),
    ("ů", 2, 1),
  )
  expect anatomy(text, hollow.thickest) == Anatomy { pieces, open_holes }
}

test "an accent takes the place of a j's dot" {
  (text, top) = each(("ĵ", "circumflex"), ("ǰ", "caron"), ("j", "dot"))
  expect anatomy(text, each(8, 16, 20)) == Anatomy { pieces: 2 }
  expect hollows_of(text).last()?.stroke.name == top
}

test "Å, ø and % each have two open holes" {
  expect anatomy(each("Å", "ø", "%"), each(8, 20)).open_holes == 2
}
