import ./enamel { Enamel, columns_for }
import ./specimens { symbols }

test "a full stop is timed as worked out by hand" {
  wall = grow(Design("."))
  mushroom = wall.families[0].mushrooms[0]
  expect mushroom.start == 1200 + mushroom.hollow.delay

  // It opens, lets three drips fall, and bows.
  expect wall.duration() == mushroom.start + 1100 + 3 * 540 + 1100
}

test "the ink starts in the caps, and ends in the puddles" {
  wall = grow(Design(each("Make no small plans.", "")))
  expect wall.ledger(0) == Ledger { in_caps: wall.measure() }
  expect wall.ledger(wall.duration()) == Ledger { in_puddles: wall.measure() }
}

test "when a turn ends, its patch has melted and the later ones haven't begun" {
  wall = grow(Design("one, two three", patches: [2, 0, 1]))
  (index, melted) = each((0, "three"), (1, "one,three"), (2, "one,twothree"))
  time = wall.turns[index].end
  done = wall.families.filter(letter => letter.mushrooms.all(it => it.in_cap(time) == 0))
  begun = wall.families.filter(letter => letter.mushrooms.any(it => it.start < time))
  expect done.map(letter => letter.motif.name()).join("") == melted
  expect begun == done
}

fn starts(wall: Wall, patch: Int, from: Int) -> List<Int> {
  letters = wall.families.filter(letter => letter.patch == patch)
  letters.flat_map(letter => letter.mushrooms.map(it => it.start - from))
}

test "a beat's words start together, and each melts as it does alone" {
  var design = Design("I never said I love you", patches: [3, 4, 5, 0, 2, 1])
  alone = grow(design)
  for index in [0, 0, 1] { design.join(index) }
  joined = grow(design)
  expect joined.turns.map(turn => (turn.start + 50) / 100) == [12, 66, 118]
  for turn in joined.turns {
    for patch in turn.beat.patches {
      own_turn = alone.turns.first_where(it => it.beat.patches == [patch]) else panic("it has one")
      expect starts(joined, patch, turn.start) == starts(alone, patch, own_turn.start)
    }
  }
}

fn without_times(take wall: Wall) -> Wall {
  wall.turns = []
  for edit letter in wall.families {
    for edit mushroom in letter.mushrooms { mushroom.start = 0 }
  }

  wall
}

test "staging changes only when things happen" {
  text = "No, not I."
  staged = Design(text, patches: [2, 0, 1], beats: [2, 1], holds: [3, 1])
  expect staged.order.beats.size == 2
  expect without_times(grow(staged)) == without_times(grow(Design(text)))
}

fn black_cells(wall: Wall, time: Int) -> Int {
  var enamel = Enamel(columns_for(wall.families[0].mushrooms.map(it => it.hollow)))
  for mushroom in wall.families[0].mushrooms {
    _ = enamel.flood(mushroom.hollow.puddle(wall.thickness, mushroom.fullness(time)))
  }

  enamel.wet_cells()
}

// A drip is counted as flowing evenly, while its puddle spreads a little unevenly. So the two can
// differ slightly in the middle of a drip.
test "the black on the wall is the ink in the ledger, all through every letter's melt" {
  set_time_limit(5m)
  var faults = List<Text>()
  for symbol in symbols() {
    var design = Design(symbol)
    for thickness in [8, 15, 20] {
      design.thickness = thickness
      wall = grow(design)
      for time in 2000..wall.duration() by 130 {
        difference = black_cells(wall, time) - wall.ledger(time).in_puddles
        if difference.abs() * 100 > wall.measure() * 3 {
          faults.push("{symbol} at {thickness} mm and {time} ms is out by {difference} µL")
        }
      }

      expect black_cells(wall, wall.duration()) == wall.measure()
    }
  }

  expect faults.join("; ") == ""
}
