import ./design { Design }
import ./typist { Eraser, ripening, rub_out, type_at }

fn plans() -> Design { Design("Make no small plans.", patches: [0, 3, 2, 1]) }

fn after_pasting(texts: [Str]) -> Text {
  var design = plans()
  for text in texts { design.write(text) }
  ripening(design)
}

test "a word that's typed before another ripens last, and a respelled one keeps its turn" {
  var design = plans()
  type_at(edit design, 8, "more ")
  expect ripening(design) == "Make plans. small no more"
  rub_out(edit design, 0, 4, each(Eraser.all))
  type_at(edit design, 0, "Have")
  expect ripening(design) == "Have plans. small no more"
  type_at(edit design, 0, "Make ")
  expect ripening(design) == "Have plans. small no Make more"
}

test "a word that's rubbed out passes its turn to one that's typed in its place" {
  var design = plans()
  (at, typed) = each((8, "big "), (7, " big"))
  rub_out(edit design, at, at + 6, each(Eraser.all))
  expect ripening(design) == "Make plans. no"
  type_at(edit design, at, typed)
  expect ripening(design) == "Make plans. big no"
}

test "it doesn't pass its turn to a word that was there already, or that's typed elsewhere" {
  expect after_pasting(["Make no more small plans.", "Make no more plans."])
    == "Make plans. no more"
  expect after_pasting(["Make no small plans. now", "Make no small now", "Make no small now then"])
    == "Make small no now then"
}

test "one paste can add, remove and respell" {
  expect after_pasting(["So Make no plans. now"]) == "Make plans. no So now"
  expect after_pasting(["So Make no very big plans."]) == "Make plans. very no So big"
}

test "a new phrase ripens as written, and the order waits for its words" {
  var design = plans()
  if each(true, false) {
    design.write("M")
  } else {
    rub_out(edit design, 0, 20, each(Eraser.all))
    type_at(edit design, 0, "M")
  }

  type_at(edit design, 1, each("ake it so again", "ake new sorts please"))
  expect ripening(design) == design.text
  if each(true, false) {
    design.write("Make no small plans.")
  } else {
    design.write("")
    type_at(edit design, 0, "Make no small plans.")
  }

  expect ripening(design) == "Make plans. small no"
}

test "half of the chosen words are enough, however many have been added" {
  expect after_pasting(["a b Make c no"]) == "Make no a b c"
  expect after_pasting(["a b Make c no", "a b Make c"]) == "a b Make c"
  var design = Design("a b c d e", patches: [4, 3, 2, 1, 0])
  design.write("a c e")
  expect ripening(design) == "e c a"
  design.write("a e")
  expect ripening(design) == "a e"
}

test "words that are respelled one at a time remain, but not those that are replaced together" {
  respelled = ["I no small plans.", "I am small plans.", "I am a plans.", "I am a cap"]
  expect after_pasting(respelled) == "I cap a am"
  expect after_pasting(respelled + ["x", "a cap"]) == "cap a"
  expect after_pasting(respelled + ["Make no small plans."]) == "Make plans. small no"
  expect after_pasting(["I am small plans.", "I am a cap"]) == "I am a cap"
}

test "the written order goes on as written" {
  var design = Design("I love you")
  type_at(edit design, 2, "really ")
  expect ripening(design) == "I really love you"
}

test "dragging chooses afresh" {
  var design = plans()
  design.write("Make no plans. now")
  design.move_patch(3, 0)
  design.write("Make no small plans. now")
  expect ripening(design) == "now Make plans. no small"

  design.write("a b")
  design.move_patch(1, 0)
  design.write("Make no small plans.")
  expect ripening(design) == design.text
}

test "a word isn't mistaken for the twin that it has while it's half typed" {
  var design = Design("so I am", patches: [1, 2, 0])
  (at, typed, patches) = each(
    (2, " It", [2, 3, 0, 1]),
    (3, "It ", [2, 3, 0, 1]),
    (4, " It", [1, 3, 0, 2]),
    (3, "I ", [2, 3, 0, 1]),
    (4, " I", [1, 3, 0, 2]),
  )
  type_at(edit design, at, typed)
  expect design.order.patches == patches
}

test "a repeated word is known by its neighbours, or else the first is the one that stays" {
  var design = Design("I never said I love you", patches: [3, 4, 5, 0, 2, 1])
  design.write("never said I love you too")
  expect ripening(design) == "I love you said never too"
  design = Design("no no yes", patches: [0, 2, 1])
  design.write("no yes")
  expect ripening(design) == "no yes"
}

test "of several words that stood in a place, one is known by its spelling, or else the last to go" {
  gone = ["Make small plans.", "Make plans."]
  expect after_pasting(gone + ["Make big plans.", "Make no big plans."]) == "Make plans. big no"
  expect after_pasting(gone + ["Make no plans.", "Make no big plans."]) == "Make plans. big no"
}

test "a chosen word has its own turn wherever it comes back" {
  expect after_pasting(["plans. small no Make"]) == "Make plans. small no"
  expect after_pasting(["plans. Make no small", "ideas Make no small"]) == "Make ideas small no"
  var design = plans()
  from = each(0, 8)
  rub_out(edit design, from, 20, each(Eraser.backspace, Eraser.cut))
  type_at(edit design, from, "Make no more small plans."[from..])
  expect ripening(design) == "Make plans. more small no"
}

test "a new word doesn't keep the turn of one that it only begins with" {
  var design = plans()
  design.write("Make small plans.")
  type_at(edit design, 17, " for now")
  expect ripening(design) == "Make plans. small for now"
}
