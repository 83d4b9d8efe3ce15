import ../rules/design { Design }
import ../visits { area_inside, numbers_in }

fn after(text: Str, marker: Str) -> Text {
  text.cut_text(marker).1 else panic("a marker is missing")
}

fn attribute(svg: Str, name: Str) -> Text {
  rest = after(svg, " {name}='")
  rest.cut('\'').0
}

// Plays the first animation in this text as a browser would, and gives its numbers at a time.
fn played(svg: Str, time: Int) -> List<F64> {
  begin = numbers_in(after(attribute(svg, "begin"), "+"))[0]
  part = ((F64(time) - begin) / numbers_in(attribute(svg, "dur"))[0]).clamp(0.0, 1.0)
  times = numbers_in(attribute(svg, "keyTimes"))
  all_values = attribute(svg, "values")
  values = all_values.split(';').list().map(value => numbers_in(value))
  next = max(1, times.partition_point(it => it < part))
  along = (part - times[next - 1]) / (times[next] - times[next - 1])
  List.filled_by(values[0].size, i => values[next - 1][i] * (1.0 - along) + values[next][i] * along)
}

test "the poster's puddle and cap follow the ledger between its keyframes" {
  grown = wall.grow(Design(each(". a", "- a"), patches: [1, 0]))
  mushroom = grown.mushrooms()[0]
  svg = write(grown, "")
  puddle = after(after(svg, "id='puddles'"), "<animate")
  cap = after(after(svg, "id='caps'"), "<animate attributeName='d'")
  scale = after(after(svg, "id='caps'"), "type='scale'")
  slack = 0.03 * F64(mushroom.measure())
  for time in 0..grown.duration() by 45 {
    expect (4.0 * area_inside(played(puddle, time))).is_near(F64(mushroom.in_puddle(time)), slack)
    cap_area = area_inside(played(cap, time)) * played(scale, time)[0].powi(2)
    expect (4.0 * cap_area / 1.35).is_near(F64(mushroom.in_cap(time)), slack)
  }
}

test "every animation has rising times, and a value of the same form for each" {
  svg = write(wall.grow(Design("Mö g.")), "")
  for animation in svg.split_text(" keyTimes='").list()[1..] {
    times = numbers_in(animation.cut('\'').0)
    expect times[0] == 0.0 and times.last() == 1.0
    for i in 1..times.size { expect times[i - 1] < times[i] }
    all_values = attribute(animation, "values")
    sizes = all_values.split(';').list().map(value => numbers_in(value).size)
    expect sizes == List.filled(times.size, sizes[0])
  }

  expect not svg.contains("NaN")
}

test "a file is named after its phrase" {
  expect file_name("Zoë & I / 2027!") == "ink-caps-zoe-i-2027.svg"
  expect file_name("…") == "ink-caps.svg"
}

test "a still crowd stands in until its letter ripens, and the loop rests on the lettering" {
  grown = wall.grow(Design("M ."))
  svg = write(grown, "")
  until_ripe = "begin='melt.begin' dur='{grown.letters[1].mushrooms[0].start}ms'"
  expect after(svg, "id='caps'").contains("{until_ripe} to='none'")
  expect after(svg, "id='caps'").contains("{until_ripe} to='inline'")
  expect attribute(svg, "dur") == "{grown.duration() + 4000}ms"
}
