import ../rules/design { Design }
import ../rules/drips
import ../rules/geometry { Point }
import ../rules/specimens { plain_symbols, strokes_of, tailed_symbols, wall_of }
import ./paint { Paint }
import ./pose
import ./planimeter { area_filled, fills, numbers_in }
import ./projector { Film, Shape, attribute }

fn after(text: Str, marker: Str) -> Text {
  text.cut_text(marker).1 else panic("a marker is missing")
}

test "the poster's puddle and cap follow the ledger between its keyframes" {
  grown = wall.grow(Design(each(". a", "- a"), patches: [1, 0]))
  mushroom = grown.mushrooms()[0]
  film = Film(write(grown, ""))
  slack = 0.03 * F64(mushroom.measure())
  for time in 0..grown.duration() by 45 {
    puddles = painted(film.shapes("puddles", 0, F64(time)), :ink)
    expect (4.0 * area_filled(puddles)).is_near(F64(mushroom.in_puddle(time)), slack)
    cap = painted(film.shapes("caps", 0, F64(time)), :cap)[0]
    expect (4.0 * area_filled([cap]) / 1.35).is_near(F64(mushroom.in_cap(time)), slack)
  }
}

test "every animation has rising times, and a value of the same form for each" {
  svg = write(wall.grow(Design("Mö g.")), "")
  for animation in svg.split_text(" keyTimes='").list()[1..] {
    times = numbers_in(animation.cut('\'').0)
    expect times[0] == 0.0 and times.last() == 1.0
    for i in 1..times.size { expect times[i - 1] < times[i] }
    all_values = attribute(animation, "values")
    sizes = all_values.split(';').list().map(value => numbers_in(value).size)
    expect sizes == List.filled(times.size, sizes[0])
  }

  expect not svg.contains("NaN")
}

test "a file is named after its phrase" {
  expect file_name("Zoë & I / 2027!") == "ink-caps-zoe-i-2027.svg"
  expect file_name("Ærø Łódź Grüße cœur ça") == "ink-caps-aero-lodz-grusse-coeur-ca.svg"
  expect file_name("…") == "ink-caps.svg"
}

test "a still crowd stands in until its letter ripens, and the loop rests on the lettering" {
  grown = wall.grow(Design("M ."))
  svg = write(grown, "")
  until_ripe = "begin='melt.begin' dur='{grown.families[1].mushrooms[0].start}ms'"
  expect after(svg, "id='caps'").contains("{until_ripe} to='none'")
  expect after(svg, "id='caps'").contains("{until_ripe} to='inline'")
  expect attribute(svg, "dur") == "{grown.duration() + 4000}ms"
}

// The rest of this file plays whole posters, and compares what they show with the ledger.

// Each accent is tried on few letters, since it leaves a letter's mushrooms as they were.
test "every symbol's poster keeps the ledger, and each puddle is fed by a drip" {
  set_time_limit(5m)
  thickness: Thickness = each(8, 20)
  texts = plain_symbols() + ["à", "É", "ô", "ñ", "ï", "Š", "Å", "å", "ů"]
  expect texts.filter_map(text => first_fault(wall_of(text, thickness))).join("; ") == ""
}

test "a poster of several words keeps the ledger, in the order that was chosen" {
  set_time_limit(2m)
  expect first_fault(wall.grow(Design("Mix & go!", patches: [2, 0, 1]))) == none
}

test "an underline's poster keeps the ledger too, whatever tail breaks it" {
  set_time_limit(5m)
  thickness: Thickness = each(8, 20)
  texts: List<Text> = ["_!", "_no"] + tailed_symbols().map(symbol => "_.{symbol}-")
  expect texts.filter_map(text => first_fault(wall_of(text, thickness))).join("; ") == ""
}

test "a poster ends with the same pieces of line as the wall, and no ink between them" {
  set_time_limit(3m)
  thickness: Thickness = each(8, 20)
  grown = wall_of(each("_good_", "_jog_", "_happy_", "_yes,_"), thickness)
  (last, end) = (grown.families.size - 1, F64(grown.duration() + rest_ms - 1))
  puddles = painted(Film(write(grown, "")).shapes("puddles", last, end), :ink)
  line = grown.families[last]
  tracks = strokes_of(line).map(stroke => stroke.track)
  for mm in -20..400 {
    x = F64(mm)
    beyond = tracks.map(it => max(it.left_edge() - x, x - it.right_edge())).min() else 0.0
    if beyond.is_near(F64(thickness) / 2.0, 0.2) { continue }
    is_black = puddles.any(puddle => fills(puddle, line.origin + Point(x, 126.0)))
    expect is_black == (beyond < F64(thickness) / 2.0)
  }
}

test "a staged poster has no underline in its holds, and ends with one" {
  set_time_limit(3m)
  grown = wall.grow(
    Design("I _never_ said I love you", patches: [3, 4, 5, 0, 2, 1], beats: [3, 2, 1], holds: [
      2, 3, 0,
    ])
  )
  film = Film(write(grown, ""))
  for (ms, ink) in [(8000, 0.0), (18_000, 0.0), (grown.duration() + rest_ms - 1, 24_676.0)] {
    puddles = painted(film.shapes("puddles", grown.families.size - 1, F64(ms)), :ink)
    expect (4.0 * area_filled(puddles)).is_near(ink, 0.01 * ink + 0.001)
  }
}

// The last word goes first, and is held. The other two are a beat.
fn staged_wall() -> Wall {
  var design = Design("x & i!", patches: [2, 0, 1])
  design.join(1)
  design.hold(0, 2)
  wall.grow(design)
}

test "a poster with beats and holds keeps the ledger at every pace" {
  set_time_limit(3m)
  expect first_fault(staged_wall(), pace: each(Pace.all)) == none
}

fn whole_picture(film: Film, families: Int, ms: F64) -> List<Shape> {
  shapes = Layer.all.flat_map(layer => {
    List.filled_by(families, i => film.shapes(layer.name, i, ms)).flat_map(it => it)
  })

  shapes.filter(shape => shape.corners.any(corner => corner != shape.corners[0]))
}

test "nothing in a poster moves from the first millisecond of a hold to the last" {
  set_time_limit(3m)
  grown = staged_wall()
  (pace, speed) = each((Pace.half, 0.5), (:usual, 1.0), (:brisk, 1.5), (:double, 2.0))
  film = Film(write(grown, "", pace: pace))
  from = 1200.0 + F64(grown.turns[0].end + 1100 - 1200) / speed
  still = whole_picture(film, grown.families.size, from + 0.01)
  for (ms, is_still) in [
    (-50.0, false),
    (1.0, true),
    (1000.0, true),
    (1999.99, true),
    (2000.0 + 700.0 / speed, false),
  ] {
    is_the_same = whole_picture(film, grown.families.size, from + ms) == still
    expect is_the_same == is_still
  }
}

fn first_fault(grown: Wall, pace: Pace = :usual) -> Text? {
  (film, clock) = (Film(write(grown, "", pace: pace)), Tempo(grown, pace))

  // The step shares no factor with a drip's time, so each drip is caught at other moments.
  var times: List<Int> = [grown.duration(), grown.duration() + rest_ms - 1]
  for time in 0..grown.duration() by 67 { times.push(time) }
  for i, family in grown.families {
    for time in times {
      _ = check_family(film, tempo.to_ms(clock.ticks_at(time)), i, family, time) catch fault {
        return "{family.motif.name()} at {time} ms: {fault.what}"
      }
    }
  }

  none
}

data Fault { what: Text }

// The film is stopped after `ms` of real time, when the wall's own is `time`.
fn check_family(film: Film, ms: F64, i: Int, family: Family, time: Int) {
  members = family.mushrooms
  puddles = painted(film.shapes("puddles", i, ms), :ink)
  threads = painted(film.shapes("drips", i, ms), :ink)
  hollows = painted(film.shapes("hollows", i, ms), :hollow)
  floors = painted(film.shapes("hollow_floors", i, ms), :hollow_floor)
  edges = painted(film.shapes("hollow_edges", i, ms), :hollow_edge)
  stalks = painted(film.shapes("stalks", i, ms), :stalk)

  // A cap's scales come after it, and have the same fill.
  caps = painted(film.shapes("caps", i, ms), :cap).chunks(2).list().map(it => it[0])
  if caps.size != members.size or stalks.size != members.size {
    fail Fault { what: "there are {caps.size} caps on {stalks.size} stalks" }
  }

  extra = 4.0 * area_filled(puddles) - F64(members.sum(it => it.in_puddle(time)))
  if extra.abs() > 0.03 * F64(members.sum(it => it.measure())) {
    fail Fault { what: "the puddles are out by {extra} µL" }
  }

  for member, mushroom in members {
    check_cap(caps[member], mushroom, time)
    if time <= mushroom.start {
      early = [puddles, threads, hollows, floors, edges].filter_map(layer => layer.get(member))
      if area_filled(early) > 0.0 { fail Fault { what: "hollow {member} shows too soon" } }
    } else {
      check_drip(threads[member], puddles[member], family.origin, mushroom, time)
    }

    if mushroom.drips_landed(time) == 1 {
      check_groove(hollows[member], floors[member], puddles[member])
    }
  }
}

fn check_groove(walls: [Point], floor: [Point], puddle: [Point]) {
  if not (floor + puddle).all(corner => fills(walls, corner)) {
    fail Fault { what: "a floor or a new puddle is outside its hollow" }
  }

  if area_filled([floor]) < 0.4 * area_filled([walls]) {
    fail Fault { what: "a hollow has too little floor" }
  }
}

fn painted(shapes: [Shape], paint: Paint) -> List<List<Point>> {
  shapes.filter(it => it.fill == paint.fill).map(it => it.corners)
}

fn check_cap(cap: [Point], mushroom: Mushroom, time: Int) {
  extra = 4.0 * area_filled([cap]) / 1.35 - F64(mushroom.in_cap(time))
  if extra.abs() > 0.03 * F64(mushroom.measure()) {
    fail Fault { what: "a cap is out by {extra} µL" }
  }
}

fn check_drip(thread: [Point], puddle: [Point], origin: Point, mushroom: Mushroom, time: Int) {
  landing = origin + mushroom.hollow.landing()
  if mushroom.drips_landed(time) == 0 and area_filled([puddle]) > 0.0 {
    fail Fault { what: "there's a puddle before any drip has landed" }
  }

  if mushroom.fullness(time) > 0.05 and not fills(puddle, landing) {
    fail Fault { what: "a puddle isn't where its drips land" }
  }

  // A thread is five curves, and the third goes round the lower half of its bead.
  fifth = thread.size / 5
  top = thread[0].toward(thread[thread.size - 1], 0.5)
  bead = thread[2 * fifth].toward(thread[3 * fifth], 0.5)
  radius = thread[2 * fifth].x - bead.x
  lip = origin + pose.of(mushroom, time).lip
  match drips.phase(mushroom.drips.size, time - mushroom.start) {
    :dry | :spent => if radius > 0.05 { fail Fault { what: "a drip shows out of its time" } }
    :falling(_, _) => if (bead.x - landing.x).abs() > 1.0 or bead.y > landing.y + 1.0 {
      fail Fault { what: "a drip misses its hollow by {bead - landing}" }
    }
    :flowing(_, ms) => {
      // In its last millisecond a thread has no width, and goes back to the lip unseen.
      if radius > 0.0 and (bead - landing).length() > 1.0 {
        fail Fault {
          what: "a drip ends {(bead - landing).length().to_fixed(1)} mm from where it landed",
        }
      }

      if radius < 0.1 and ms < drips.flowing_ms - 15 {
        fail Fault { what: "ink flows with no drip" }
      }

      if (top + Point(0.0, radius) - lip).length() > 3.0 {
        fail Fault { what: "a drip has left its cap" }
      }
    }
  }
}
