import ./design { Design }

fn held_wall() -> Wall {
  var design = Design(". - ,")
  design.hold(0, 2)
  design.hold(2, 5)
  wall.grow(design)
}

test "the opening and the holds are real time, and the rest goes at the pace" {
  grown = held_wall()
  (pace, speed) = each((Pace.half, 0.5), (:usual, 1.0), (:brisk, 1.5), (:double, 2.0))
  tempo = Tempo(grown, pace)
  held_from = grown.turns[0].end + 1100
  expect to_ms(tempo.ticks_at(1200)) == 1200.0
  expect to_ms(tempo.ticks_at(held_from)).is_near(1200.0 + F64(held_from - 1200) / speed, 0.001)
  expect to_ms(tempo.ticks_at(grown.turns[1].start) - tempo.ticks_at(held_from)) == 2000.0

  // The last beat's hold isn't used.
  expect to_ms(tempo.length()).is_near(3200.0 + F64(grown.duration() - 3200) / speed, 0.001)
}

test "every moment of the wall is found again from its real time" {
  grown = held_wall()
  tempo = Tempo(grown, each(Pace.all))
  for time in 0..=grown.duration() { expect tempo.time_at(tempo.ticks_at(time)) == time }
}

test "a bare wall takes no time" {
  tempo = Tempo(wall.grow(Design("")), each(Pace.all))
  expect tempo.length() == 0 and tempo.time_at(0) == 0
}
