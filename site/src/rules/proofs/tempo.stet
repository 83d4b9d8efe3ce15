// Why real time goes on with the wall's.
part of tempo

proof fn stands_one_more(stills: [Still], time: Int) {
  require wall.are_apart(stills)

  spec is_still = any still in stills { still.start <= time < still.end }
  claim standing_until(stills, time + 1) - standing_until(stills, time)
    == (if is_still { 1 } else { 0 })

  if stills.size > 0 { stands_one_more(stills[..stills.size - 1], time) }
}

proof fn time_goes_on(tempo: Tempo, from: Int, to: Int) {
  require wall.are_apart(tempo.stills) and from <= to
  decreases to - from
  claim tempo.real_time(to) - tempo.real_time(from) >= to - from

  if from < to {
    time_goes_on(tempo, from, to - 1)
    stands_one_more(tempo.stills, to - 1)
  }
}
