import ./layout
import ./specimens { glyph_of, hollows_of, symbols }

test "a full stop needs one mushroom, and a capital M a family" {
  expect hollows_of(".").size == 1
  expect hollows_of("M").size == 10
}

test "the hollows of a stroke run from end to end, with no gap" {
  pieces = hollows_of(each("S", "O", "U"))
  expect pieces[0].from == 0.0
  for i in 1..pieces.size { expect pieces[i].from == pieces[i - 1].to }
  expect pieces.last()?.to == pieces[0].stroke.track.length()
}

test "a puddle grows from nothing, round the place where its drips land" {
  for piece in hollows_of(each("S", "M", ".")) {
    expect piece.puddle(14, 0.0).area() < 0.001
    for step in 1..=20 {
      fullness = ratio(step, 20)
      expect piece.ribs(14, fullness)[4].at == piece.landing()
      expect piece.puddle(14, fullness).area() > piece.puddle(14, ratio(step - 1, 20)).area()
    }
  }
}

test "a full puddle's edge is within a third of a millimetre of a true stroke" {
  set_time_limit(2m)
  thickness: Thickness = each(8, 20)
  var faults = List<Text>()
  for symbol in symbols() {
    for piece in hollows_of(symbol) {
      radius = F64(thickness) * (if piece.length() == 0.0 { 0.65 } else { 0.5 })
      middle =
        List.filled_by(101, i => piece.stroke.track.at(piece.from + piece.length() * ratio(i, 100)))
      for corner in piece.puddle(thickness, 1.0).polygon() {
        distance = middle.map(point => (point - corner).length()).min() else 0.0
        if not distance.is_near(radius, 0.33) { faults.push("{symbol} {distance.to_fixed(2)}") }
      }
    }
  }

  expect faults.join("; ") == ""
}

// Each letter's ink is measured alone, so ink that ran into a neighbour would be paid for twice.
// The layout's tests find more than 26 mm between one letter's width and the next.
test "a letter's ink keeps clear of the letters beside it, and of the ledges" {
  set_time_limit(2m)
  (ledge_above, ledge_below) = (layout.ledge_y - layout.line_height, layout.ledge_y)
  var faults = List<Text>()
  for symbol in symbols() {
    right = glyph_of(symbol).width + 13.0
    corners = hollows_of(symbol).flat_map(piece => piece.puddle(thickest, 1.0).polygon())
    if not corners.all(it => -13.0 <= it.x <= right and ledge_above + 20.0 < it.y < ledge_below) {
      faults.push(symbol)
    }
  }

  expect faults.join(" ") == ""
}
