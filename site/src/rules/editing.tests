// Examples of README.md's editing rules, in its order.
import ./design { Design }
import ./typist { Eraser, after_pasting, love, paste, plans, ripening, rub_out, staging, type_at }

// Adding, removing and respelling.

test "a word that's typed before another ripens last, and a respelled one keeps its rank" {
  var design = plans()
  type_at(edit design, 8, "more ")
  expect ripening(design) == "Make plans. small no more"
  rub_out(edit design, 0, 4, each(Eraser.all))
  type_at(edit design, 0, "Have")
  expect ripening(design) == "Have plans. small no more"
  type_at(edit design, 0, "Make ")
  expect ripening(design) == "Have plans. small no Make more"
}

test "a word that's rubbed out passes its rank to one that's typed in its place" {
  var design = plans()
  (at, typed) = each((8, "big "), (7, " big"))
  rub_out(edit design, at, at + 6, each(Eraser.all))
  expect ripening(design) == "Make plans. no"
  type_at(edit design, at, typed)
  expect ripening(design) == "Make plans. big no"
}

test "it doesn't pass its rank to a word that was there already, or that's typed elsewhere" {
  expect ripening(after_pasting(plans(), ["Make no more small plans.", "Make no more plans."]))
    == "Make plans. no more"
  expect ripening(after_pasting(plans(), [
    "Make no small plans. now",
    "Make no small now",
    "Make no small now then",
  ])) == "Make small no now then"
}

test "one paste can add, remove and respell" {
  expect ripening(after_pasting(plans(), ["So Make no plans. now"])) == "Make plans. no So now"
  expect ripening(after_pasting(plans(), ["So Make no very big plans."]))
    == "Make plans. very no So big"
}

test "the written order goes on as written" {
  var design = Design("I love you")
  type_at(edit design, 2, "really ")
  expect ripening(design) == "I really love you"
}

test "dragging chooses afresh" {
  var design = plans()
  design.write("Make no plans. now")
  design.move_beat(3, 0)
  design.write("Make no small plans. now")
  expect ripening(design) == "now Make plans. no small"

  design.write("a b")
  design.move_beat(1, 0)
  design.write("Make no small plans.")
  expect ripening(design) == design.text
}

// New phrases.

test "an order outlasts a change of spelling, but not a new sentence" {
  var design = Design("not my falt", patches: [2, 1, 0])
  design.write("not my fault")
  expect design.order.patches == [2, 1, 0]
  design.write("not my fault really")
  expect design.order.patches == [2, 1, 0, 3]
  design.write("oh it was")
  expect design.order.patches == [0, 1, 2]
}

test "a new phrase ripens as written, and the order comes back with its words" {
  var design = plans()
  if each(true, false) {
    design.write("M")
  } else {
    rub_out(edit design, 0, 20, each(Eraser.all))
    type_at(edit design, 0, "M")
  }

  type_at(edit design, 1, each("ake it so again", "ake new sorts please"))
  expect ripening(design) == design.text
  if each(true, false) {
    design.write("Make no small plans.")
  } else {
    design.write("")
    type_at(edit design, 0, "Make no small plans.")
  }

  expect ripening(design) == "Make plans. small no"
}

test "half of the chosen words are enough, however many have been added" {
  expect ripening(after_pasting(plans(), ["a b Make c no"])) == "Make no a b c"
  expect ripening(after_pasting(plans(), ["a b Make c no", "a b Make c"])) == "a b Make c"
  var design = Design("a b c d e", patches: [4, 3, 2, 1, 0])
  design.write("a c e")
  expect ripening(design) == "e c a"
  design.write("a e")
  expect ripening(design) == "a e"
}

test "words that are respelled one at a time remain, but not those that are replaced together" {
  respelled = ["I no small plans.", "I am small plans.", "I am a plans.", "I am a cap"]
  expect ripening(after_pasting(plans(), respelled)) == "I cap a am"
  expect ripening(after_pasting(plans(), respelled + ["x", "a cap"])) == "cap a"
  expect ripening(after_pasting(plans(), respelled + ["Make no small plans."]))
    == "Make plans. small no"
  expect ripening(after_pasting(plans(), ["I am small plans.", "I am a cap"])) == "I am a cap"
}

// A word that's still being typed.

test "a new word doesn't keep the rank of one that it only begins with" {
  var design = plans()
  design.write("Make small plans.")
  type_at(edit design, 17, " for now")
  expect ripening(design) == "Make plans. small for now"
  rub_out(edit design, 5, 10, each(Eraser.all))
  type_at(edit design, 5, "normal")
  expect ripening(design) == "Make plans. normal for now"
  type_at(edit design, 5, "few ")
  expect ripening(design) == "Make plans. normal few for now"
}

test "nor does a word that's respelled just after its neighbour has gone" {
  var design = Design("a big cap", patches: [1, 2, 0])
  rub_out(edit design, 0, 2, each(Eraser.all))
  design.write("a cap")
  type_at(edit design, 1, "ged")
  expect ripening(design) == "aged cap"
}

test "an order that was only back while a word was being typed still comes back for its own" {
  (chosen, keys) = each(("bab a", "aba aab bab"), ("a a a aa aa", "a aa aa"))
  var design = Design(chosen)
  design.write("")
  type_at(edit design, 0, keys)
  expect not design.is_new_phrase()
}

test "a word is finished by a space, and can then be respelled" {
  var design = plans()
  design.write("")
  type_at(edit design, 0, "Make no ")
  type_at(edit design, 7, "ise")
  expect not design.is_new_phrase()
}

// Which word is which.

test "a word isn't mistaken for the twin that it has while it's half typed" {
  var design = Design("so I am", patches: [1, 2, 0])
  (at, typed, patches) = each(
    (2, " It", [2, 3, 0, 1]),
    (3, "It ", [2, 3, 0, 1]),
    (4, " It", [1, 3, 0, 2]),
    (3, "I ", [2, 3, 0, 1]),
    (4, " I", [1, 3, 0, 2]),
  )
  type_at(edit design, at, typed)
  expect design.order.patches == patches
}

test "a repeated word is known by its neighbours, or else the first is the one that stays" {
  var design = Design("I never said I love you", patches: [3, 4, 5, 0, 2, 1])
  design.write("never said I love you too")
  expect ripening(design) == "I love you said never too"
  design = Design("no no yes", patches: [0, 2, 1])
  design.write("no yes")
  expect ripening(design) == "no yes"
}

test "of several words that stood in a place, one is known by its spelling, or else the last to go" {
  gone = ["Make small plans.", "Make plans."]
  expect ripening(after_pasting(plans(), gone + ["Make big plans.", "Make no big plans."]))
    == "Make plans. big no"
  expect ripening(after_pasting(plans(), gone + ["Make no plans.", "Make no big plans."]))
    == "Make plans. big no"
}

test "a chosen word has its own rank wherever it comes back" {
  expect ripening(after_pasting(plans(), ["plans. small no Make"])) == "Make plans. small no"
  expect ripening(after_pasting(plans(), ["plans. Make no small", "ideas Make no small"]))
    == "Make ideas small no"
  var design = plans()
  from = each(0, 8)
  rub_out(edit design, from, 20, each(Eraser.backspace, Eraser.cut))
  type_at(edit design, from, "Make no more small plans."[from..])
  expect ripening(design) == "Make plans. more small no"
}

test "a chosen word counts even where it once stood as a spare twin" {
  var design = Design("ab b")
  for text in ["b b b aa", "a a aab b"] { design.write(text) }
  expect not design.is_new_phrase()
}

// It turns on the step of the clock in Seating.come_back.
test "a close match between seats is settled by when they were left" {
  design = Design("d x d b", patches: [2, 3, 0, 1], beats: [1, 3], holds: [1, 2])
  pastes: List<Text> = ["d x d e", "x x d e", "e", "d e", "c b", "c b d"]
  expect staging(after_pasting(design, pastes)) == "b c d (2)"
}

test "a word that's joined up again has its rank, even if one part was once spelled like that" {
  var design = Design("I am here", patches: [0, 2, 1])
  for text in ["xxI I am here", "xxI  I am here", "xxI I am here", "xx I am here", "xxI am here"] {
    design.write(text)
  }

  expect design.order.patches == [0, 2, 1]
}

test "a stray space that's taken back leaves no new word behind" {
  var design = Design("a cap", patches: [1, 0])
  for text in ["a c ap", "a cap", "a ap", "a map"] { design.write(text) }
  expect design.order.patches == [1, 0]
  for text in ["a x", "a xx x", "a xxx", "a x xx", "a xxx"] { design.write(text) }
  expect design.order.patches == [1, 0]
}

// Beats and holds.

fn birthday() -> Design { Design("Happy birthday Mum", beats: [2, 1], holds: [2, 0]) }

test "a beat with no words left drops out, and comes back with its hold" {
  var design = love()
  rub_out(edit design, 13, 23, each(Eraser.all))
  expect staging(design) == "I said (3) | never"
  type_at(edit design, 13, "I love you")
  expect staging(design) == "I love you (2) | I said (3) | never"
}

test "a word passes on its beat with its rank" {
  var design = love()
  rub_out(edit design, 8, 13, each(Eraser.all))
  expect staging(design) == "I love you (2) | I (3) | never"
  type_at(edit design, 8, "knew ")
  expect staging(design) == "I love you (2) | I knew (3) | never"
}

test "out of the written order, a word that's added inside a beat still goes last, alone" {
  var design = love()
  type_at(edit design, 15, "do ")
  expect staging(design) == "I love you (2) | I said (3) | never | do"
}

test "in the written order it joins the beat, and stays when the words round it go" {
  var design = birthday()
  (at, keys) = each((6, "very 40th "), (5, " very 40th"))
  if each(true, false) { type_at(edit design, at, keys) } else { paste(edit design, at, at, keys) }
  expect staging(design) == "Happy very 40th birthday (2) | Mum"
  rub_out(edit design, 0, 6, each(Eraser.all))
  expect staging(design) == "very 40th birthday (2) | Mum"
  paste(edit design, 0, 4, "big")
  expect staging(design) == "big 40th birthday (2) | Mum"
  design.write("?")
  expect staging(design) == "?"
  design.write("big 40th birthday Mum")
  expect staging(design) == "big 40th birthday (2) | Mum"
}

test "a word that's added at either end of a beat is a beat of its own" {
  var design = birthday()
  type_at(edit design, 14, " dear")
  type_at(edit design, 0, "Oh ")
  expect staging(design) == "Oh | Happy birthday (2) | dear | Mum"
}

test "a new phrase has no joins or holds, and they come back round a word that's added" {
  expect staging(after_pasting(birthday(), ["Make it so"])) == "Make | it | so"
  expect staging(after_pasting(birthday(), ["Make it so", "Happy 40th birthday Mum"]))
    == "Happy 40th birthday (2) | Mum"
}

test "a word that can't have its beat without joining or parting others is staged as an added one" {
  moved = "Happy Mum birthday"
  expect staging(after_pasting(birthday(), ["Happy Mum", moved])) == "Happy (2) | Mum | birthday"
  expect staging(after_pasting(birthday(), ["Happy Mum", moved, "Happy birthday"]))
    == "Happy (2) | birthday"
  expect staging(after_pasting(birthday(), ["Happy birthday", moved])) == "Happy Mum birthday (2)"
}

test "the words between two changes in one paste keep their beats" {
  design = Design("a b c d e f", beats: [2, 1, 3], holds: [1, 2, 3])
  expect staging(after_pasting(design, ["d a b c e f g"])) == "d | a b (1) | c (2) | e f (3) | g"
  expect staging(after_pasting(design, ["z a c b d e f g"])).ends_with(" | d e f (3) | g")
}

test "two words that come to share a rank aren't joined unless its beat had several" {
  design = Design("a b c d", patches: each([0, 1, 2, 3], [3, 0, 1, 2]))
  expect staging(after_pasting(design, ["x b c d", "x c d", "x a c d"])).contains("x | a | c")
}
