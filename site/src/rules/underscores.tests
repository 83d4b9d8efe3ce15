// Adding or removing underscores changes no word's rank, beat or hold.
import ./design { Design }
import ./typist { Key, after_pasting, love, plans, press, rub_out, staging, type_at }

fn underlined(design: Design) -> List<Text> {
  design.phrase.underlined.map(patch => design.phrase.words[patch].text)
}

test "one paste can underline any of the words, and each keeps its rank, beat and hold" {
  var design = love()
  design.write("_I_ never _said I_ love y_ou")
  expect underlined(design) == ["I", "said", "I", "you"] and design.order == love().order
  design.write("I _never_ said I love you")
  expect underlined(design) == ["never"] and design.order == love().order
}

test "a paste that underlines some words and respells one is still only a respelling" {
  design = Design("a b c", patches: [2, 1, 0], holds: [1, 2, 3])
  expect staging(after_pasting(design, ["_a_ x c", "y x _c_", "_y_ x z"]))
    == "z (1) | x (2) | y (3)"
}

test "of two like words, the underscores tell which one was cut out" {
  design = Design("_no_ no yes", patches: [0, 2, 1])
  expect staging(after_pasting(design, ["no yes"])) == "yes | no"
  expect staging(after_pasting(design, ["_no_ yes"])) == "no | yes"
}

test "an underscore in the middle of typing a word doesn't make it another word" {
  var design = plans()
  design.write("Make small plans.")
  type_at(edit design, 17, " for now")
  rub_out(edit design, 5, 10, :cut)
  type_at(edit design, 5, "no_rmal")
  expect staging(design) == "Make | plans. | normal | for | now"
}

// An underscore may go in and out before any key, by edits of its own.
test "typing and rubbing out underscores makes no difference to what other keys do" (
  keys: List<(u8?, Key, u8)>,
) {
  set_time_limit(3m)
  patches: List<Int> = each([3, 0, 2, 1], [0, 1, 2, 3])
  var plain = Design("a ab a b", patches: patches, beats: [2, 1, 1], holds: [1, 2, 3])
  var marked = copy plain
  for (underscore, key, place) in keys[..min(keys.size, 45)] {
    if underscore is some(mark) {
      at = Int(mark) % (plain.text.size + 1)
      for text in [plain.text[..at] + "_" + plain.text[at..], plain.text] {
        marked.write(text)
        expect marked.order == plain.order and marked.is_new_phrase() == plain.is_new_phrase()
      }
    }

    _ = press(edit plain, key, place)
    _ = press(edit marked, key, place)
    expect marked.order == plain.order
  }
}
