// Why pouring the drips one by one gives each its share.
part of rehearsal

spec fn is_order_of_landing(hollows: [Hollow], pours: [Pour]) -> Bool {
  (every pour in pours { is_a_drip(hollows, pour) })
    and (every pour: Pour {
      if is_a_drip(hollows, pour) { pours.has(pour) }
    })
    and every later in 0..pours.size {
      every earlier in 0..later { lands_before(hollows, pours[earlier], pours[later]) }
    }
}

// The list has every drip before this one, by member and then by drip.
spec fn lists_up_to(hollows: [Hollow], pours: [Pour], member: Int, drip: Int) -> Bool {
  (every pour in pours {
    is_a_drip(hollows, pour) and is_listed_before(pour, member, drip)
  })
    and (every pour: Pour {
      if is_a_drip(hollows, pour) and is_listed_before(pour, member, drip) { pours.has(pour) }
    })
    and every later in 0..pours.size {
      every earlier in 0..later {
        is_listed_before(pours[earlier], pours[later].member, pours[later].drip)
      }
    }
}

spec fn is_listed_before(pour: Pour, member: Int, drip: Int) -> Bool {
  pour.member < member or (pour.member == member and pour.drip < drip)
}

spec fn is_reached_by(hollows: [Hollow], thickness: Thickness, pours: [Pour], cell: Int) -> Bool {
  any pour in pours { reaches(hollows, thickness, pour, cell) }
}

// The cells that a drip finds dry are just those that no earlier drip reaches.
proof fn takes_its_share(
  hollows: [Hollow],
  thickness: Thickness,
  pours: [Pour],
  done: Int,
  before: [Bool],
  after: [Bool],
) {
  require is_order_of_landing(hollows, pours), 0 <= done < pours.size
  require before.size == cell_count(hollows), after.size == cell_count(hollows)
  require every cell in 0..cell_count(hollows) {
    before[cell] == is_reached_by(hollows, thickness, pours[..done], cell)
  }

  require every cell in 0..cell_count(hollows) {
    after[cell] == (before[cell] or reaches(hollows, thickness, pours[done], cell))
  }

  claim enamel.newly_wet(before, after) == share(hollows, thickness, pours[done])
  claim every cell in 0..cell_count(hollows) {
    after[cell] == is_reached_by(hollows, thickness, pours[..done + 1], cell)
  }
}

// Once every drip has landed, the wet cells are just those that any drip reaches.
proof fn fills_it(hollows: [Hollow], thickness: Thickness, pours: [Pour], cells: [Bool]) {
  require is_order_of_landing(hollows, pours), cells.size == cell_count(hollows)
  require every cell, is_wet in cells { is_wet == is_reached_by(hollows, thickness, pours, cell) }

  claim cells.count(is_wet => is_wet) == ink_to_fill(hollows, thickness)
}
