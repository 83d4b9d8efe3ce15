// Writes the melt as an SVG file that plays by itself, over and over, with no script. Each shape is
// written as it ends up, so a program that can't animate shows the finished lettering.
import unicode
import ../rules/family { Family, Mushroom }
import ../rules/geometry { ratio }
import ../rules/hollow { Thickness }
import ../rules/tempo { Pace, Tempo, ticks_per_ms }
import ../rules/wall { Wall }
import ./keyframes
import ./paint { Mark }
import ./path
import ./scene { Layer }
import ./tiles

// The finished lettering stays this long before the melt starts again.
const rest_ms = 4000

data Key { ticks: Int, value: Text }

pub fn write(wall: Wall, title: Str, pace: Pace = :usual) -> Text {
  clock = Tempo(wall, pace)
  var svg =
    "<svg xmlns='http://www.w3.org/2000/svg' viewBox='0 0 {wall.width} {wall.height}'>\n<title>"
  svg.add_html_escaped(title)

  // The clip cuts off the tiles that overhang the wall, in a window of any shape.
  svg.add("""
    </title>
    <g><animate id='melt' attributeName='opacity' values='1;1' begin='0s;melt.end' dur='{in_ms(clock.length() + rest_ms * ticks_per_ms)}'/></g>
    <clipPath id='edge'><rect width='{wall.width}' height='{wall.height}'/></clipPath>
    <g clip-path='url(#edge)' stroke-linecap='round' stroke-linejoin='round'>

    """)
  for mark in tiles.marks(wall) { svg.add(shape(mark, "")) }
  for layer in Layer.all { svg.add(whole_layer(layer, wall, clock)) }
  svg + "</g>\n</svg>\n"
}

// Such as "ink-caps-make-no-small-plans.svg".
pub fn file_name(title: Str) -> Text {
  var letters = "ink caps "
  for symbol in unicode.lower(unicode.nfd(title)).chars {
    match symbol {
      'a'..='z' | '0'..='9' | ' ' => letters.push_char(symbol)
      'ø' => letters.add("o")
      'æ' => letters.add("ae")
      'œ' => letters.add("oe")
      'ł' => letters.add("l")
      'ß' => letters.add("ss")
      else => {}
    }
  }

  "{unicode.words(letters).join("-")}.svg"
}

fn whole_layer(layer: Layer, wall: Wall, clock: Tempo) -> Text {
  families = wall.families.map(family => family_layer(layer, family, wall.thickness, clock))
  "<g id='{layer.name}'>\n{families.join("")}</g>\n"
}

// A browser redraws every shape whose animation is running, even one that holds it still. So until
// a family begins to ripen, its moving shapes are hidden and a still copy stands in for them.
fn family_layer(layer: Layer, family: Family, thickness: Thickness, clock: Tempo) -> Text {
  start = family.start()
  until_ripe = "attributeName='display' begin='melt.begin' dur='{in_ms(clock.ticks_at(start))}'"
  members = family.mushrooms.map(mushroom => member(layer, mushroom, thickness, start, clock))
  var svg = "<g><set {until_ripe} to='none'/>\n{members.join("")}</g>"
  if layer is :stalks | :caps {
    copies = family.mushrooms.map(mushroom => unripe(layer, mushroom, thickness))
    svg.add("<g display='none'><set {until_ripe} to='inline'/>\n{copies.join("")}</g>")
  }

  "<g transform='translate({path.pair(family.origin)})'>{svg}</g>\n"
}

fn unripe(layer: Layer, mushroom: Mushroom, thickness: Thickness) -> Text {
  shapes = scene.marks(layer, mushroom, thickness, 0).map(mark => shape(mark, ""))
  "<g transform='{scene.place(layer, mushroom, 0).transform()}'>{shapes.join("")}</g>"
}

fn member(
  layer: Layer,
  mushroom: Mushroom,
  thickness: Thickness,
  shown_at: Int,
  clock: Tempo,
) -> Text {
  times = [shown_at - 1] + keyframes.for_shapes(layer, mushroom)
  ticks = times.map(time => clock.ticks_at(time))
  frames = times.map(time => scene.marks(layer, mushroom, thickness, time))
  var shapes = ""
  for i, mark in frames[frames.size - 1] {
    keys = List.filled_by(times.size, at => Key { ticks: ticks[at], value: frames[at][i].path })
    shapes.add(shape(mark, morph(keys)))
  }

  var places = List<Key>(), scales = List<Key>()
  for time in [shown_at - 1] + keyframes.for_places(mushroom) {
    place = scene.place(layer, mushroom, time)
    places.push(Key { ticks: clock.ticks_at(time), value: path.pair(place.at) })
    scales.push(Key { ticks: clock.ticks_at(time), value: place.scale.to_fixed(3) })
  }

  transformed("translate", places, transformed("scale", scales, shapes))
}

fn shape(mark: Mark, animation: Str) -> Text {
  paint = mark.paint
  "<path fill='{paint.fill}' stroke='{paint.stroke}' stroke-width='{paint.stroke_width}'"
    + " d='{mark.path}'>{animation}</path>\n"
}

fn morph(keys: [Key]) -> Text {
  if is_still(keys) { "" } else { "<animate attributeName='d' {timing(keys)}/>" }
}

fn transformed(kind: Str, keys: [Key], content: Str) -> Text {
  animation = if is_still(keys) {
    ""
  } else {
    "<animateTransform attributeName='transform' type='{kind}' {timing(keys)}/>\n"
  }

  "<g transform='{kind}({keys[keys.size - 1].value})'>{animation}{content}</g>"
}

fn is_still(keys: [Key]) -> Bool { keys.all(key => key.value == keys[0].value) }

fn timing(keys: [Key]) -> Text {
  start = keys[0].ticks
  length = keys[keys.size - 1].ticks - start
  times = keys.map(key => ratio(key.ticks - start, length).to_fixed(4)).join(";")
  values = keys.map(key => key.value).join(";")
  "begin='melt.begin+{in_ms(start)}' dur='{in_ms(length)}' keyTimes='{times}' values='{values}'"
}

fn in_ms(ticks: Int) -> Text { "{(tempo.to_ms(ticks) * 100.0).round() / 100.0}ms" }
