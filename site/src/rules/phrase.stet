// Turns what a person has typed into words that can be grown.
import unicode
import ./glyph { Glyph }

pub data Word { text: Text = "", glyphs: List<Glyph> = [] }

// `missing` has each character that was left out because the alphabet lacks it, and `bare` has each
// letter that grows without its accent. Both are as they were typed. `underlined` has places
// among the words. A Word doesn't know of it, so it can't sway the layout or the order.
pub data Phrase {
  words: List<Word> = [],
  underlined: List<Int> = [],
  missing: List<Text> = [],
  bare: List<Text> = [],
}

pub fn parse(typed: Str) -> Phrase {
  // A byte order mark can't be seen, but `words` would take it for a space.
  text = typed.replace("\u{feff}", "")
  var phrase = Phrase {}
  for spelling in unicode.words(text) {
    letters = without_underscores(spelling)
    var word = Word {}
    for grapheme in unicode.graphemes(letters) {
      if glyph.find(grapheme) is some(found) {
        word.add(found)
      } else if glyph.find_bare(grapheme) is some(letter) {
        word.add(letter)
        is_named = phrase.bare.any(it => glyph.taken_apart(it) == glyph.taken_apart(grapheme))
        if not is_named { phrase.bare.push(grapheme) }
      } else if can_be_seen(grapheme) and not phrase.missing.has(grapheme) {
        phrase.missing.push(grapheme)
      }
    }

    if word.glyphs.is_empty() { continue }
    if spelling.has('_') { phrase.underlined.push(phrase.words.size) }
    phrase.words.push(word)
  }

  phrase
}

fn without_underscores(text: Str) -> Text { text.replace("_", "") }

fn Word.add(edit self, take found: Glyph) {
  @text.add(found.text)
  @glyphs.push(found)
}

// Pasted text may have soft hyphens or direction marks, which a warning couldn't show.
fn can_be_seen(grapheme: Str) -> Bool {
  not unicode.trim_where(grapheme, unicode.is_default_ignorable).is_empty()
}

// Whether an edit did nothing but add or remove underscores.
pub fn only_underlines(edited: Str, earlier: Str) -> Bool {
  without_underscores(edited) == without_underscores(earlier)
}

// How many words an edit left alone at the start of the phrase, and how many at its end. Every
// space is compared, so a word that's typed between two isn't mistaken for a twin beside it.
pub fn untouched_words(edited: Str, earlier: Str) -> (Size, Size) {
  (now, was) = (edited.split(' ').list(), earlier.split(' ').list())
  var (start, end) = shared_ends(now, was)

  // Underscores can tell twins apart. After that, a word that only gains or loses some is left
  // alone.
  (bare_now, bare_was) = (now.map(without_underscores), was.map(without_underscores))
  further = shared_ends(bare_now[start..now.size - end], bare_was[start..was.size - end])
  (start, end) = (start + further.0, end + further.1)
  (parse(now[..start].join(" ")).words.size, parse(now[now.size - end..].join(" ")).words.size)
}

fn shared_ends<T: Equal + Copy>(a: [T], b: [T]) -> (Int, Int) {
  start = shared_start(a, b)
  (start, shared_start(a[start..].reversed(), b[start..].reversed()))
}

fn shared_start<T: Equal>(a: [T], b: [T]) -> Int {
  var count = 0
  while count < min(a.size, b.size) and a[count] == b[count] { count += 1 }
  count
}
