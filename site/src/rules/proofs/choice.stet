// Why an edit leaves no word between two words of another beat.
part of choice

// In a chosen order, a word that ripens between two others has a rank between theirs.
proof fn ripens_unbroken(choice: Choice, patches: [Int]) {
  require not choice.is_new_phrase() and choice.gives(patches)

  spec cues = choice.seating.seats.map(seat => choice.cue(seat))
  claim cue.is_unbroken(patches.map(patch => cues[patch]))

  spec row = patches.map(patch => cues[patch])
  if choice.order.patches != range_list(0, choice.order.patches.size) {
    order.beats_are_unbroken(choice.order)
    spec chosen = choice.order.patches.map(patch => choice.order.cue(patch))
    spec ranks = patches.map(patch => choice.rank(choice.seating.seats[patch]))
    prove every i, rank in ranks { rank >= 0 and row[i] == (chosen.get(rank) else Cue {}) }
  }
}
