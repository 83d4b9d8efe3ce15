import ./design { Design }
import ./typist { Eraser, paste, rub_out, staging, type_at }

fn love() -> Design {
  Design("I never said I love you", patches: [3, 4, 5, 0, 2, 1], beats: [3, 2, 1], holds: [2, 3, 0])
}

fn birthday() -> Design { Design("Happy birthday Mum", beats: [2, 1], holds: [2, 0]) }

fn after_pasting(take design: Design, texts: [Str]) -> Text {
  for text in texts { design.write(text) }
  staging(design)
}

test "a beat with no words left drops out, and comes back with its hold" {
  var design = love()
  rub_out(edit design, 13, 23, each(Eraser.all))
  expect staging(design) == "I said (3) | never"
  type_at(edit design, 13, "I love you")
  expect staging(design) == "I love you (2) | I said (3) | never"
}

test "a word passes on its beat with its turn" {
  var design = love()
  rub_out(edit design, 8, 13, each(Eraser.all))
  expect staging(design) == "I love you (2) | I (3) | never"
  type_at(edit design, 8, "knew ")
  expect staging(design) == "I love you (2) | I knew (3) | never"
}

test "out of the written order, a word that's added inside a beat still goes last, alone" {
  var design = love()
  type_at(edit design, 15, "do ")
  expect staging(design) == "I love you (2) | I said (3) | never | do"
}

test "in the written order it joins the beat, and stays when the words round it go" {
  var design = birthday()
  (at, keys) = each((6, "very 40th "), (5, " very 40th"))
  if each(true, false) { type_at(edit design, at, keys) } else { paste(edit design, at, at, keys) }
  expect staging(design) == "Happy very 40th birthday (2) | Mum"
  rub_out(edit design, 0, 6, each(Eraser.all))
  expect staging(design) == "very 40th birthday (2) | Mum"
  paste(edit design, 0, 4, "big")
  expect staging(design) == "big 40th birthday (2) | Mum"
  design.write("?")
  expect staging(design) == "?"
  design.write("big 40th birthday Mum")
  expect staging(design) == "big 40th birthday (2) | Mum"
}

test "a word that's added at either end of a beat is a beat of its own" {
  var design = birthday()
  type_at(edit design, 14, " dear")
  type_at(edit design, 0, "Oh ")
  expect staging(design) == "Oh | Happy birthday (2) | dear | Mum"
}

test "a new phrase has no joins or holds, and they come back round a word that's added" {
  expect after_pasting(birthday(), ["Make it so"]) == "Make | it | so"
  expect after_pasting(birthday(), ["Make it so", "Happy 40th birthday Mum"])
    == "Happy 40th birthday (2) | Mum"
}

test "a word that can't have its beat without joining or parting others is staged as an added one" {
  moved = "Happy Mum birthday"
  expect after_pasting(birthday(), ["Happy Mum", moved]) == "Happy (2) | Mum | birthday"
  expect after_pasting(birthday(), ["Happy Mum", moved, "Happy birthday"]) == "Happy (2) | birthday"
  expect after_pasting(birthday(), ["Happy birthday", moved]) == "Happy Mum birthday (2)"
}

test "the words between two changes in one paste keep their beats" {
  design = Design("a b c d e f", beats: [2, 1, 3], holds: [1, 2, 3])
  expect after_pasting(design, ["d a b c e f g"]) == "d | a b (1) | c (2) | e f (3) | g"
  expect after_pasting(design, ["z a c b d e f g"]).ends_with(" | d e f (3) | g")
}

test "two words that come to share a turn aren't joined unless its beat had several" {
  design = Design("a b c d", patches: each([0, 1, 2, 3], [3, 0, 1, 2]))
  expect after_pasting(design, ["x b c d", "x c d", "x a c d"]).contains("x | a | c")
}

fn underlined(design: Design) -> List<Text> {
  design.phrase.underlined.map(patch => design.phrase.words[patch].text)
}

test "one paste can underline any of the words, and each keeps its turn, beat and hold" {
  var design = love()
  design.write("_I_ never _said I_ love y_ou")
  expect underlined(design) == ["I", "said", "I", "you"] and design.order == love().order
  design.write("I _never_ said I love you")
  expect underlined(design) == ["never"] and design.order == love().order
}

test "a paste that underlines some words and respells one is still only a respelling" {
  design = Design("a b c", patches: [2, 1, 0], holds: [1, 2, 3])
  expect after_pasting(design, ["_a_ x c", "y x _c_", "_y_ x z"]) == "z (1) | x (2) | y (3)"
}

test "of two like words, the underscores tell which one was cut out" {
  design = Design("_no_ no yes", patches: [0, 2, 1])
  expect after_pasting(design, ["no yes"]) == "yes | no"
  expect after_pasting(design, ["_no_ yes"]) == "no | yes"
}

test "an underscore in the middle of typing a word doesn't make it another word" {
  var design = Design("Make no small plans.", patches: [0, 3, 2, 1])
  design.write("Make small plans.")
  type_at(edit design, 17, " for now")
  rub_out(edit design, 5, 10, :cut)
  type_at(edit design, 5, "no_rmal")
  expect staging(design) == "Make | plans. | normal | for | now"
}

// Each underscore goes in or out by an edit of its own, between the other keys.
type Key = a | b | space | delete | underscore

test "typing and rubbing out underscores makes no difference to what other keys do" (
  keys: List<(Key, u8)>,
) {
  set_time_limit(3m)
  patches: List<Int> = each([3, 0, 2, 1], [0, 1, 2, 3])
  var plain = Design("a ab a b", patches: patches, beats: [2, 1, 1], holds: [1, 2, 3])
  var marked = copy plain
  for (key, place) in keys[..min(keys.size, 45)] {
    at = Int(place) % (plain.text.size + 1)
    if key == :underscore {
      for text in [plain.text[..at] + "_" + plain.text[at..], plain.text] {
        marked.write(text)
        expect marked.order == plain.order and marked.is_new_phrase() == plain.is_new_phrase()
      }

      continue
    }

    end = if key == :delete { min(at + 1, plain.text.size) } else { at }
    typed = match key {
      :a | :b => key.name
      :space => " "
      else => ""
    }

    paste(edit plain, at, end, typed)
    paste(edit marked, at, end, typed)
    expect marked.order == plain.order
  }
}
