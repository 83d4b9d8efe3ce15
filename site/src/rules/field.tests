// The caret is left at the end.
fn typed(text: Str, inserted: Str, earlier: Str) -> Entry {
  enter(Input { text, caret: text.size, inserted }, earlier)
}

test "only the first 60 characters are kept, and underscores count" {
  (text, kept) =
    each(("é".repeat(61), "é".repeat(60)), ("_" + "a".repeat(60), "_" + "a".repeat(59)))
  for entry in [typed(text, text, ""), enter_link(text)] {
    expect entry.text() == kept and entry.overflow == :cut
  }
}

test "the limit holds wherever the caret is" {
  text = "a".repeat(70)
  expect enter(Input { text, caret: each(0..=70) }, "").text() == text[..60]
}

test "a key that has no room is refused, and changes nothing" {
  full = "a".repeat(60)
  expect typed(full + "b", "b", full)
    == Entry { before: full, after: "", effect: :unchanged, overflow: :refused }
  expect typed(full, "a", full[1..])
    == Entry { before: full, after: "", effect: :edited, overflow: none }
}

test "only one key over the whole phrase starts from scratch" {
  (text, inserted, earlier, effect) = each(
    ("I", "I", "I do", Effect.from_scratch),
    ("I", "I", "I", :from_scratch),
    ("e\u{301}", "e\u{301}", "Hi", :from_scratch),
    ("I", "", "It", :edited),
    ("It", "It", "I do", :edited),
    ("It", "t", "I", :edited),
    ("It", "It", "It", :unchanged),
  )
  expect typed(text, inserted, earlier).effect == effect
}

type Count = Int where 0 <= it <= 30

test "an edit that doesn't fit loses its own end, and nothing round it" (
  head: Count,
  tail: Count,
  added: Count,
) {
  (before, after) = ("a".repeat(head), "z\u{30c}".repeat(tail))
  room = longest - head - tail
  typed = before + "♥".repeat(added)
  expect cut_to_fit(typed + after, typed.size) == (before + "♥".repeat(min(added, room)), after)
}

test "a letter that's typed before a stray accent makes one character with it" {
  after = "\u{301}" + "a".repeat(59)
  expect cut_to_fit("e" + after, 1) == ("e", after)
}
