// What the field makes of an edit, before the design hears of it. This is the one place where the
// limit on a phrase's length is applied, to a link's phrase too.
import unicode

// In characters. A longer phrase would make the mushrooms too small to enjoy.
pub const longest = 60

// A field counts UTF-16 units, of which one character may have many. So this is only to keep the
// address short, and the browser applies it without a note.
pub const most_code_units = 8 * longest

// The field just after an edit. `caret` is a byte offset to where the `inserted` text ends.
pub data Input { text: Text, caret: Int, inserted: Text = "" }

pub type Effect = unchanged | edited | from_scratch

// An edit that's too long is `cut`, or else `refused` if that leaves the phrase as it was.
pub type Overflow = cut | refused

// What the field is left with, on either side of the caret.
pub data Entry { before: Text, after: Text, effect: Effect, overflow: Overflow? }

pub fn Entry.text(self) -> Text { @before + @after }

// `earlier` is the phrase that was in the field.
pub fn enter(input: Input, earlier: Str) -> Entry {
  (before, after) = cut_to_fit(input.text, input.caret)
  is_changed = before + after != earlier
  effect: Effect = if input.is_key_over_all() {
    :from_scratch
  } else if is_changed {
    :edited
  } else {
    :unchanged
  }

  overflow: Overflow? = if before.size == input.caret {
    none
  } else if is_changed {
    :cut
  } else {
    :refused
  }

  Entry { before, after, effect, overflow }
}

// A link's phrase is pasted into an empty field. That would drop a line break, and join two words.
pub fn enter_link(said: Str) -> Entry {
  text = said.replace("\r", " ").replace("\n", " ")
  enter(Input { text, caret: text.size }, "")
}

// Whether one key has taken the place of the whole phrase.
fn Input.is_key_over_all(self) -> Bool { @inserted == @text and unicode.grapheme_count(@text) == 1 }

// Cuts an edit short at the caret, so that typing into a full phrase doesn't push its end off. It
// gives what's before that place, and what's after it.
fn cut_to_fit(edited: Str, caret: Int) -> (Text, Text) {
  if unicode.grapheme_count(edited) <= longest { return (edited[..caret], edited[caret..]) }
  after = unicode.first_graphemes(edited[caret..], longest)
  (unicode.first_graphemes(edited[..caret], longest - unicode.grapheme_count(after)), after)
}
