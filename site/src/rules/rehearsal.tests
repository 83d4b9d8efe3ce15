import ./pen
import ./specimens { hollows_of, symbols }

fn ink(text: Str, thickness: Thickness) -> F64 {
  F64(measure(hollows_of(text), thickness).sum(cap => cap.sum()))
}

test "the ink matches areas that were worked out by hand" {
  // A full stop is a circle 26 mm across, which is 530.9 mm².
  expect ink(".", 20).is_near(4.0 * 530.9, 12.0)

  // A dash is 32 by 10, with a half circle at each end.
  expect ink("-", 10).is_near(4.0 * (320.0 + 78.5), 8.0)

  // A plus is two bars of 56 by 11, less the square where they cross.
  expect ink("+", 11).is_near(4.0 * (2.0 * (616.0 + 95.0) - 121.0), 12.0)
}

fn whole_stroke(recipe: Str, delay: Size) -> Hollow {
  stroke = pen.strokes(recipe)[0]
  Hollow { stroke, from: 0.0, to: stroke.track.length(), delay }
}

test "the mushroom that gets to a crossing first pays for it" {
  (bar_delay, stem_delay, first) = each((0, 5000, 0), (5000, 0, 1))

  // They slant, since a level edge would take a whole row of cells at once.
  bar = whole_stroke("bar: 0,50 32,74", bar_delay)
  stem = whole_stroke("stem: 28,46 4,78", stem_delay)
  caps = measure([bar, stem], 10)

  // Each is 40 by 10 with round ends, which is 1,914 µL in five drips. The crossing is 400 µL.
  expect caps[first].size == 5 and caps[first].all(drip => (drip - 383).abs() <= 12)
  expect caps[first].sum() - caps[1 - first].sum() == 400
}

test "when two drips land together on the same place, only one pays" {
  dot = whole_stroke("dot: 0,50", 300)
  expect measure([dot, dot], 10) == measure([dot], 10) + [[0, 0, 0]]
}

test "every drip carries ink, and every cap swells with each step of thickness" {
  set_time_limit(5m)
  var faults = List<Text>()
  for symbol in symbols() {
    hollows = hollows_of(symbol)
    var thinner = List.filled(hollows.size, 0)
    for thickness in hollow.thinnest..=hollow.thickest {
      for member, cap in measure(hollows, thickness) {
        expect cap.size == hollows[member].drip_count()
        if cap.has(0) or cap.sum() <= thinner[member] {
          faults.push("{symbol} {member} at {thickness} mm: {cap} after {thinner[member]}")
        }

        thinner[member] = cap.sum()
      }
    }
  }

  expect faults.join("; ") == ""
}

// Each of these once had a cap that shrank as the lettering was thickened.
test "an accent leaves its letter's drips as they were" {
  (letter, mark) = each(("X", "\u{301}"), ("K", "\u{302}"), ("B", "\u{308}"))
  plain = measure(hollows_of(letter), 19)
  expect measure(hollows_of("{letter}{mark}"), 19)[..plain.size] == plain
}

test "the widest and tallest letters fit on the enamel" {
  expect ink(each("Ŵ", "Ï", "Ñ", "ǰ", "ÿ", "Ž", "Å", "Œ"), hollow.thickest) > 0.0
}
