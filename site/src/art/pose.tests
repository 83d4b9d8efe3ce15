import ../rules/design { Design }
import ../rules/hollow { Thickness }
import ../rules/specimens { phrases_of, plain_symbols, symbols, tailed_symbols, wall_of }
import ./planimeter { fills }
import ../rules/wall

fn crowd() -> wall.Wall { wall.grow(Design("Ŵow, my 8 quick jinxed Mushrooms!")) }

test "a cap's area is in proportion to its ink, and its lip stays above its hollow" {
  for mushroom in crowd().mushrooms() {
    for time in mushroom.start - 100..mushroom.bowed_at() by 150 {
      pose = of(mushroom, time)
      area = pose.cap.outline().area() * pose.scale * pose.scale
      expect area.is_near(F64(mushroom.in_cap(time)) * 0.3375, 0.001)
      expect pose.lip.x.is_near(mushroom.hollow.landing().x, 0.001)
      expect pose.lip.y < mushroom.hollow.landing().y - 15.0
    }
  }
}

// The part of a cap that isn't behind any of the others, from 0 to 1.
fn showing(cap: [Point], in_front: [List<Point>]) -> F64 {
  near = in_front.filter(other => (other[0] - cap[0]).length() < 80.0)
  grid = List.filled_by(900, i => cap[0] + Point(F64(i % 30 - 15), F64(i / 30 - 2)) * 2.5)
  inside = grid.filter(point => fills(cap, point))
  ratio(inside.count(point => not near.any(other => fills(other, point))), inside.size)
}

// The caps of the first crowd that have less than a fifth showing.
fn hidden_caps(text: Str, thickness: Thickness) -> List<Text> {
  var caps = List<List<Point>>(), names = List<Text>()
  for family in wall_of(text, thickness).families {
    for mushroom in family.mushrooms {
      pose = of(mushroom, 0)
      caps.push(pose.cap.outline().scaled(pose.scale).moved(family.origin + pose.top).polygon())
      names.push("the {mushroom.hollow.stroke.name} of {family.motif.name()} in {text}")
    }
  }

  var hidden = List<Text>()
  for i, name in names {
    if showing(caps[i], caps[i + 1..]) < 0.2 { hidden.push(name) }
  }

  hidden
}

test "even at the thickest, enough of every cap shows to be touched" {
  text = each(
    "Make no small plans.",
    "The quick brown fox jumps over the lazy dog",
    "MAMMOTH BREWERY #88 & KNEE WAX",
  )
  expect hidden_caps(text, 20) == []
}

test "the small cap on the arm of a k isn't hidden by its family" {
  expect hidden_caps(each("milk", "Jack", "click"), each(16, 20)) == []
}

test "the caps of a ring don't hide their letter's" {
  text = each("Q̊q̊I̊år̊E̊s̊ q̊X̊ůZ̊O̊ r̊X̊i̊ı̊c̊s̊", "o̊D̊M̊ø̊Z̊r̊ł̊Ø̊ø̊ O̊k̊ Q̊r̊æ̊k̊R̊R̊æ̊")
  expect hidden_caps(text, 20) == []
}

// Narrow letters stand closest to their neighbours, and an accent's cap has the least choice.
test "enough of every cap shows, whichever letters it stands among" {
  set_time_limit(5m)
  narrow: List<Text> = ["i", "l", "j", "t", "k", "!", ":", "'", "."]
  ringed = symbols().filter(symbol => symbol.contains("\u{30a}"))
  pool = each(plain_symbols(), narrow, symbols(), ringed)
  expect phrases_of(pool, 200).flat_map(text => hidden_caps(text, 20)) == []
}

test "an underline's caps don't hide the dots among narrow letters" {
  text = each("_:j!j:j.:tjtjit! _!.lj", "_jlj!' _jtl:li:tlki: _t", "_ _jk.lkil!:li!kij:j'!")
  expect hidden_caps(text, 20) == []
}

fn hidden_when_underlined(pool: [Text]) -> List<Text> {
  phrases_of(pool, 300).flat_map(text => hidden_caps("_" + text.replace(" ", " _"), 20))
}

test "enough of every cap shows when every word is underlined" {
  set_time_limit(5m)
  narrow: List<Text> = ["i", "l", "j", "t", "k", "!", ":", "'", "."]
  expect hidden_when_underlined(each(plain_symbols(), narrow)) == []
}

// This is a known shortfall. The @ has the densest family, and tails leave an underline few places.
test "among nothing but tails, an underline hides one cap in 300 phrases, of an @" {
  set_time_limit(5m)
  hidden = hidden_when_underlined(tailed_symbols())
  expect hidden.size == 1 and hidden.all(name => name.contains(" of @ in "))
}
