// All that a person has chosen. The whole wall follows from it.
import ./choice { Choice }
import ./hollow { Thickness }
import ./layout { Format }
import ./order { Hold, Order }
import ./phrase { Phrase }

pub type Design {
  pub readonly text: Text = "",
  pub readonly phrase: Phrase = Phrase {},
  pub readonly order: Order = order.as_written(0),
  pub thickness: Thickness = 16,
  pub format: Format = :wide,
  choice: Choice = Choice("", [], order.as_written(0)),
}
  // There's a rank for each word, however the phrase has been edited.
  claim @order.patches.size == @phrase.words.size
  claim @choice.gives(@order.patches) and @choice.stages(@order)
  claim @choice.text == @text

// The words ripen as they're written unless `patches` is an order for just these words. Likewise
// `beats` has how many words are in each beat, and `holds` has a hold for each, or they're ignored.
pub fn Design.new(text: Str, patches: [Int] = [], beats: [Int] = [], holds: [Hold] = []) -> Design {
  spec word_count = result.phrase.words.size
  spec is_an_order = patches.size == word_count
    and every patch in 0..word_count { patches.count(other => other == patch) == 1 }
  claim result.order.patches == (if is_an_order { patches } else { range_list(0, word_count) })
  claim result.has_its_choice()

  var design = Design {}
  design.write(text)
  if patches.size == design.phrase.words.size and order.checked(patches) is some(chosen) {
    design.order = chosen
  }

  design.order.cut(beats)
  if holds.size == design.order.beats.size {
    for index, hold in holds { design.order.hold(index, hold) }
  }

  design.choice = Choice(design.text, design.phrase.words, design.order)
  design
}

// The text has been through field.stet, which limits its length.
pub fn Design.write(edit self, text: Str) {
  // Unless a new phrase comes or goes, no two words that the edit left alone change places.
  claim if not old @is_new_phrase() and not @is_new_phrase() {
    if phrase.untouched_words(@text, old @text) returns ends {
      none_overtakes(old @order.patches, @order.patches, ends)
    }
  }

  // Nor are they joined or parted, and each keeps its hold.
  claim if not old @is_new_phrase() and not @is_new_phrase() {
    if phrase.untouched_words(@text, old @text) returns ends {
      keeps_their_beats(old @order, @order, ends)
    }
  }

  claim if @is_new_phrase() or @choice.order.patches == range_list(0, @choice.order.patches.size) {
    @order.patches == range_list(0, @phrase.words.size)
  }

  claim if @is_new_phrase() { @order.is_unstaged() }

  // Adding or removing underscores changes no word's rank, beat or hold.
  claim if phrase.only_underlines(@text, old @text) returns is_only {
    if is_only {
      identical(@order, old @order) and @is_new_phrase() == old @is_new_phrase()
    }
  }

  // Nothing that's typed loses anything else that was chosen.
  claim @choice.order.patches == old @choice.order.patches
  claim @choice.order.beats == old @choice.order.beats
  claim @thickness == old @thickness and @format == old @format

  earlier = replace(edit @text, text)
  @phrase = phrase.parse(@text)
  if phrase.only_underlines(@text, earlier) {
    if @phrase.words.size != @order.patches.size { panic("underscores make no words") }
    @choice.pass_over(@text)
  } else {
    @order = @choice.follow(@text, @phrase.words)
  }
}

// The text respells none of the old words, since they're all rubbed out before it comes.
pub fn Design.write_from_scratch(edit self, text: Str) {
  @write("")
  @write(text)
}

pub fn Design.move_beat(edit self, from: Size, to: Size) {
  require from < @order.beats.size and to < @order.beats.size
  claim @order.beats.size == old @order.beats.size
  claim @order.beats[to] == (old @order.beats)[from]
  claim order.without(@order.beats, to) == order.without(old @order.beats, from)
  claim @has_its_choice()

  @order.move(from, to)
  @choice = Choice(@text, @phrase.words, @order)
}

pub fn Design.join(edit self, index: Size) {
  require index + 1 < @order.beats.size
  claim order.is_parted(old @order.beats, @order.beats, index)
  claim @has_its_choice()

  @order.join(index)
  @choice = Choice(@text, @phrase.words, @order)
}

pub fn Design.part(edit self, index: Size, count: Size) {
  require index < @order.beats.size and 0 < count < @order.beats[index].patches.size
  claim order.is_parted(@order.beats, old @order.beats, index)
  claim @order.beats[index].patches.size == count and @order.beats[index].hold == 0
  claim @has_its_choice()

  @order.part(index, count)
  @choice = Choice(@text, @phrase.words, @order)
}

pub fn Design.hold(edit self, index: Size, hold: Hold) {
  require index < @order.beats.size
  claim order.is_held(old @order.beats, @order.beats, index, hold)
  claim @has_its_choice()

  @order.hold(index, hold)
  @choice = Choice(@text, @phrase.words, @order)
}

// Whether too few of the chosen words remain for their order to be used.
pub fn Design.is_new_phrase(self) -> Bool { @choice.is_new_phrase() }

// The patches that have melted when this beat ends, as they're written.
pub fn Design.reading(self, index: Size) -> List<Int> {
  @order.beats[..=index].flat_map(beat => beat.patches).sorted()
}

// The rest of this file defines the words that the claims use.

spec fn Design.has_its_choice(self) -> Bool {
  @choice.text == @text
    and @choice.order.patches == @order.patches
    and @choice.order.beats == @order.beats
}

spec fn none_overtakes(before: [Int], after: [Int], ends: (Size, Size)) -> Bool {
  every second in 0..before.size {
    every first in 0..second {
      every later in 0..after.size {
        every earlier in 0..later {
          not (choice.is_same_word(ends, before[first], before.size, after[later], after.size)
            and choice.is_same_word(ends, before[second], before.size, after[earlier], after.size))
        }
      }
    }
  }
}

spec fn keeps_their_beats(before: Order, after: Order, ends: (Size, Size)) -> Bool {
  (old_count, count) = (before.patches.size, after.patches.size)
  every was in 0..old_count {
    every now in 0..count {
      if choice.is_same_word(ends, was, old_count, now, count) {
        before.cue(was).hold == after.cue(now).hold and every other_was in 0..old_count {
          every other in 0..count {
            if other_was != was
                and other != now
                and choice.is_same_word(ends, other_was, old_count, other, count) {
              before.are_joined(was, other_was) == after.are_joined(now, other)
            }
          }
        }
      }
    }
  }
}
