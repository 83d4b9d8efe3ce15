# The Ink Cap Alphabet

This page turns a short phrase into an animated poster. Your words come up as a crowd of shaggy ink
caps on a tiled wall. The caps open, curl and drip, and their puddles creep together into lettering.

You choose which words melt first, so a sentence can change its meaning as it arrives. The page
opens with one that says "Make plans.", then "Make small plans.", and at last "Make no small plans."

## Run it and make a poster

The page is HTML and SVG, written in Stet, and serving it takes Node 22.15 or later. Stet's pages
are experimental, and this one has only been tried in Chromium.

    stet run --watch

1. Open http://127.0.0.1:8080, and type `Happy birthday _Mum_` over the phrase that's there. The
   underscores underline that word.
2. In the Ripens row under the wall, press the link between "Happy" and "birthday". They will now
   melt together, and then "Mum" will follow. You can also drag the words into another order.
3. In the Reads list below that, choose "Hold 2 s" beside "Happy birthday".
4. Press **Melt** to watch, or drag the slider either way.
5. Press **Save the poster**. You get ink-caps-happy-birthday-mum.svg, which loops in a browser.

The design is kept in the page's address, so **Copy a link** sends someone the same melt. This is
the one that you just made:

    http://127.0.0.1:8080/?say=Happy+birthday+_Mum_&beats=2-1&holds=2-0

The rest of this file uses a few words for what you have seen.

- A **patch** is the mushrooms of one word, and a **family** is those of one letter or underline.
- A **hollow** is the piece of a stroke that one mushroom fills.
- A word's **rank** is its place in the order of ripening.
- A **beat** is a run of joined words, such as "Happy birthday", or else a word by itself. Its
  **turn** is the time in which it melts.
- A **reading** is what the wall says when a beat ends, and a **hold** is a pause after it.

## What is proved, and what is only tested

    stet prove           # proves the claims, for every input
    stet test --scripts  # runs the tests, some of them in Chromium

The proofs are about amounts of ink, the order of the words, and times. Nothing proves that the page
can't panic.

### Proved

**The ink in the puddles equals what the caps have lost.** That holds to the microlitre at every
moment, for each mushroom and for the wall's totals, with any beats, holds and pace. A cap is full
until it ripens, and empty after its last drip. Ink never runs back up. A puddle never has more than
its landed drips carried, and it only changes while a drip is flowing.

**Each mushroom is the right size.** The wall has each letter of the phrase, in order, with one
mushroom for each hollow. Ink is counted on a half-millimetre grid, at the chosen thickness. A drip
carries a microlitre for each cell that it's the first to reach, so each cell is paid for once.

**Each hollow keeps to its mushroom's time.** No mushroom is ripe at the start. The part of a hollow
that's to be shown is zero until its mushroom ripens. The part that's to be filled is zero until its
first drip lands, and all of it after the last.

**Beats ripen in the order chosen.** An order has each word exactly once, and moving, joining,
parting or holding a beat does just that. Each turn starts as the one before it ends, or else just
after that one's bows and its hold. Every mushroom loses all its ink within its own beat's turn, and
the melt lasts until every turn is over.

**Nothing moves in the opening or in a hold.** All through those, every mushroom has either bowed or
yet to begin. The clock runs the pauses that it's given in real time, and all the rest at one steady
speed. Any moment of the melt can be turned into real time and back, exactly.

**Typing loses nothing that was chosen.** The page remembers the order, beats and holds that were
last chosen. A new phrase ripens as written, with no joins or holds, and any phrase ripens as
written if that was the order chosen. Otherwise words ripen in the order of the chosen words that
they're matched with, and unmatched ones go last. The words to the left and right of an edit keep
their order and their holds, and no two of them are joined or parted, unless the edit makes a new
phrase or brings the old one back.

**An underline moves no letter.** Only a marked word has one. It takes none of a letter's ink and
doesn't resize the wall, and its mushrooms keep all the rules above. An edit that's found to change
only underscores leaves the order, beats and holds as they were. That it leaves the number of words
alone is checked on every call.

**The card stays with its word when the wall changes shape.** The mushroom that's found for it is on
the new wall, in the same word, and in an underline just if it was before. It's let go only if there
is no such mushroom.

### Only tested

Reading the phrase, the limit on its length, every shape, all that's drawn, the controls and the
link are only tested. Here "every symbol" means the 106 plain ones and the 434 accented letters.

**The ink that's drawn** is tested against the amounts, and so are the figures that the page shows
and the area of a cap.

- For every symbol at three thicknesses, the black cells match the amount at the end, and are within
  3% of the letter's ink through the melt. Measured without the grid, the finished paths agree to
  1%, or to 16 µL a cap if that's more. Each plain symbol's paths meet the 3% at all 13 thicknesses.
- Each plain symbol is also underlined, at three thicknesses, and ends within 1%. Those with tails
  stay within 3% through the melt.
- On a few symbols, a drip is drawn touching its puddle while that grows, the puddle spreads from
  where the drip lands, and touching the ink finds its mushroom. In one phrase, each cap's lip is
  followed to see that it stays above its hollow.
- Every full cap of every symbol swells with each step of thickness. So does an underline's, under
  any plain symbol, in some words, and in pieces of 25 to 165 mm.

**Finished letters are crisp.** Every symbol, at all 13 thicknesses, has the right number of pieces
and holes, and a 6 mm square fits in each hole. At the thinnest and thickest, its edges are within a
third of a millimetre of a true stroke. No letter's ink reaches a neighbour's.

**The first crowd can't be read.** For every symbol, an unripe mushroom is drawn as just a stalk and
a cap, with no black, and a later word's hollows stay hidden while an earlier one melts. In four
phrases, the caps stray from the letters' shapes by more than a stroke's width on average. A
hollow's colours stand out from each tile's, and are far lighter than ink. But no test can say what
a person might make out.

**Caps can be touched.** At the thickest, a fifth of every cap shows in the first crowd of 800
random phrases, and of 600 with every word underlined. No control lies over the wall. Every symbol's
caps fit on their cards, and for each plain symbol and each accent the picture comes within 10 mm of
each side.

**An underline's place, length and start** are tested. Under every symbol and in 90 random phrases,
it keeps 3 mm from each letter at the thickest, stops within 5 mm, and has just the pieces that
there's room for. Its longest delay comes from a search of all the words that melt quickly enough to
matter.

**Matching the words of an edit** is only tested. That covers where an edit starts and ends, the
words between two changes in one paste, which chosen word an edited one is, what counts as a new
phrase, and which edits change only underscores. So it's only tested that an order comes back with
its words. Random runs of typing, rubbing out, pasting, dragging, joining and parting are compared
with a model. Random phrases whose words begin alike are typed from scratch, and checked after every
key.

**The timing on the page** is tested. A beat's words start together, each melts as it does alone,
and the beat ends with its last ink. The clock's pauses are the opening and the holds, its speed is
the chosen pace, and the page and the poster keep to it. In one phrase, staging changes nothing on
the wall but its times. After a change of shape, a letter's card has the very same mushroom, and the
clock is within the melt.

**The poster is the same melt.** It has the page's shapes, moved in straight lines between
keyframes.

- Posters are played from their text, and looked at every 67 ms. They cover each plain symbol and
  nine accented letters at the thinnest and thickest, one phrase, underlines, and a staged phrase at
  each pace. A family's puddles and each cap are within 3%, and no hollow or puddle shows early.
  While ink flows, a drip reaches from within 3 mm of the lip to within 1 mm of where it lands,
  until it thins away in its last 15 ms.
- test/poster.mjs saves two small posters from the built page, and watches each play and start again
  in Chromium. Its ink is within 3% of the page's totals at 25 moments in each of three loops.

## The rules

### The phrase

- A phrase has up to 60 characters. An edit that would pass that loses the end of its own text, and
  keeps all that wasn't selected. A link's phrase is cut too. The page says so by the field, until
  the next edit that fits or until another design is opened.
- The alphabet has A to Z, ç, ø, æ, œ and ł in both cases, ß, digits, common punctuation, a heart, %
  @ $ £ € ¿ ¡ and seven accents (à á â ã ä ǎ å). Any letter but ç can have an accent, as in ǿ, and
  it takes the place of the dot of an i or a j.
- A letter from A to Z with any other accent, or with several, grows bare, and the page names it
  once. An accent that's typed as a separate mark counts the same.
- Anything else is left out, and the page says so. That includes đ, ħ and þ, which Unicode treats as
  letters of their own. Invisible characters, such as a soft hyphen, are passed over in silence.
- The field and the link keep what was typed, whether or not it grows.

### Ink and lettering

- Capitals are 100 mm tall, and hollows are 4 mm deep. The lettering is from 8 to 20 mm thick, and
  as it thickens the caps swell where they stand. One that's partly melted may shrink a little,
  where a neighbour now takes more of a crossing.
- A cap's black rim is still the cap's ink, and so is a drip on its thread until it touches the
  enamel.
- Where two puddles overlap, the drip that lands first pays for that ink. If two land together, the
  earlier stroke's does.
- The black that's drawn may differ from the exact amounts by 3% of a letter.
- A hollow can't be seen until its mushroom ripens. Then it looks like a groove, and never like ink,
  and it's whole once its first drip has run in.

### Beats, holds and pace

- The link between two tiles joins them, and the scissors between two words part them. A beat is
  dragged whole, with its hold.
- A beat's words start together, and it ends when its last ink has run.
- A reading can be held for 0 to 10 seconds. The stalks finish bowing, the wall stands still that
  long, and then the next beat starts. At 0 the next beat starts as soon as this one ends.
- Joining keeps the later beat's hold, and parting leaves the hold with the later part. The last
  beat's hold is remembered, in the link too, but isn't offered or used.
- The pace is ½, 1, 1½ or 2, and changing it leaves the wall as it looks. The opening 1.2 seconds,
  the holds and the poster's closing 4 seconds are real seconds at every pace.
- Enter in the field starts the melt, as Melt does, and pressing a reading jumps to it. The melt
  keeps to the clock however few frames there are, and waits only while the tab is hidden.

### Editing

Dragging, joining, parting or changing a hold chooses the order for the phrase as it stands, and so
does opening a link or reloading. Any of those restarts the melt, and so does a change of words.
These rules say what later edits do to the chosen order, and each ends with where to find it in
site/src/rules/.

- Words that an edit doesn't touch are never reordered, joined or parted, unless it makes a new
  phrase or brings the old one back. See `Seating.replace`.
- Added words ripen last, as written. But if the chosen order is the written one, the phrase goes on
  ripening as written. See `Choice.rank` and `Choice.follow`.
- A word that's respelled on its own keeps its rank, and one that's rubbed out passes its rank to a
  word that's typed in its place. See `Seat.heir`.
- A chosen word that's moved, or typed again, has its own rank, though it may go last if that has
  been passed on. See `Seating.regain_ranks`.
- Words are matched in reading order, by spelling first and then by place. So of two like words, the
  first is the old one unless the spaces or the neighbours say otherwise. Where several words have
  gone, an unknown one takes the rank of the last to go. See `Seating.pair`.
- A word that's still being typed counts only as it's now spelled, so "noise" is never taken for
  "no". It's finished once you type a space or edit another word, and any change after that is a
  respelling. See the last part of typing.stet.
- A key that's typed over the whole phrase starts from scratch, even if that was just one word. See
  `Input.is_key_over_all` in field.stet.
- If fewer than half of the chosen words remain, counting those that were respelled one at a time,
  it's a new phrase. That ripens as written, with no joins or holds, and at the same pace. The
  order, beats and holds come back with their words. Even if one rubbed-out word made it new, only a
  word that the order knows brings it back. See `Seating.follow`.
- A word that keeps, passes on or regains its rank does the same with its beat. A beat with no words
  left drops out, and comes back with its hold. See `Choice.cue`.
- An added word is a beat of its own, with no hold. But in a phrase that ripens as written, one
  that's added between two words of a beat joins that beat, and stays in it. See `cue.insert`.
- A word that can't have its own beat without joining or parting words that stayed put is staged as
  an added word would be. So if "Happy birthday" is a beat, and "birthday" is cut out and put after
  "Mum", it's a beat of its own. See `Seating.settle`.
- Adding or removing underscores changes no word's rank, beat or hold, and makes no difference to
  later typing. See `Design.write`.

### Underlines

- An underscore anywhere in a word underlines all of that word, with its punctuation, and no other.
  It counts toward the 60 characters, but grows nothing and gets no warning. Underscores with
  nothing that grows beside them aren't a word.
- The line is straight, with round ends, as thick as the lettering and 26 mm below an L's foot. It
  runs from the word's leftmost stroke to its rightmost, or is 30 mm long and centred if that's
  longer. Those are measured at the middles of the strokes. A word that's broken across lines has
  one on each.
- It stops short of any part of a letter that's in its way, such as a tail, and starts again after
  it. At 20 mm it stops 3½ mm short, and the middles of its ends are in the same places at every
  thickness.
- A piece is left out if the middles of its ends are under 25 mm apart. So a word with no room, such
  as `_g_`, has no line on the wall.
- It has mushrooms of its own, in its word's patch and beat, and ripens with the first letter above
  it. The beat ends when this ink has run too, so later beats can start later. At pace 1 that's
  seldom by a second, and never by more than 2.1.
- The Ripens row and the readings show the word underlined, without its underscores, even if it has
  no line on the wall. When any word is underlined, the current reading is tinted, and not
  underlined in red.

### The card and the wall

- Touching a cap or a puddle shows a card with its ink and its stroke. Previous and Next reach every
  mushroom by keyboard, and come to an underline after its word.
- The mushroom and its letter fill the card's picture, whole, and at one scale all through the melt.
  An underline's card names the word, and frames just that mushroom's part of the line.
- Let go hands the focus to Next, as Escape does there. Enter, Space or Escape on any other control
  leaves the focus where it is.
- Wide and Tall change the shape of the wall and the poster, and keep the card's mushroom. An
  underline's may become another of the same underline, or be let go if the word has no line now.
  The clock keeps its time, up to the end, and a melt that's over stays over.
- Pointing at a word in the row, or focusing it, draws a box round its patch on the wall. A phone
  can't show both at once, so there the row also has a small plan of the wall.

### Links and samples

- A link has `beats=3-2-1` for the number of words in each beat, `holds=2-3-0` and `pace=1.5`, where
  those aren't the defaults. Each is ignored, whole, if it makes no sense.
- Try another shows a sample at the same pace, and the browser's Back returns to your own design.
  The samples hold each reading but the last for 2 seconds.

## Known limits

- The field also has a cap of 480 UTF-16 code units, which cuts without a note. It takes dozens of
  long emoji or heavily accented characters to reach that before the limit of 60.
- A word that brings an order back, and is then typed on into another chosen word, may leave a
  different order than a paste would.
- One cap can hide another. An open cap may do so for a moment. In the first crowd, less than a
  fifth shows of one cap of an @, in 300 underlined phrases that are all tails. In a larger trial,
  about one in a thousand other underlined phrases had such a cap.
- Posters are large, and the first sample's is 4.7 MB.
- A long beat plays slowly. As one beat, "I do not think that I will ever be able to stop loving
  you" gets about 25 frames a second over its 8 seconds, and about 10 while all 217 caps are
  dripping. That's in headless Chromium on four cores with no GPU. Slowed four times, to stand for a
  phone, it gets 12 and 2.

## The code

site/src/rules/ has no vars or views. Where a file there has claims, its last part defines the words
that they use. Long proofs are saved in proofs/found/, so commit what `stet prove` changes there.

- **From the field to a design.** field.stet applies the limit, and phrase.stet reads the words.
  design.stet has all that was chosen, with the beats and holds in order.stet. choice.stet carries
  the order through edits. For that, typing.stet says what an edit means, seating.stet moves the
  words between the seats of seat.stet, and cue.stet keeps their beats whole.
- **From a design to a wall.** Begin with `grow` in wall.stet. layout.stet sets the letters, and
  underline.stet finds where the lines run. Either is a motif, and motif.stet has all the ways in
  which the two differ. family.stet grows one motif's mushrooms, rehearsal.stet measures their ink,
  and drips.stet lets it run. tempo.stet applies the pace.
- **From a wall to a picture.** site/src/art/ turns a wall and a time into shapes, for both the page
  and the poster. site/src/studio.stet has the page's state, and the files beside it have the views.

Tests are filed by subject, beside the code. Editing is in rules/editing.tests, editing_keys.tests,
editing_model.tests and underscores.tests, and on the page in retyping.tests. The helpers are in
visits.tests for the page, and in rules/typist.tests and rules/specimens.tests for the rules.
art/planimeter.tests measures paths, and art/projector.tests plays posters. Those two, the editing
model and the spec functions stay apart from the code that they check, so that one slip can't change
both.

The page uses Stet's look, icons, toasts, tooltips, extra/sortable and extra/zoomable. A cap's card
isn't a tooltip, since it has to stay open under a finger while the melt goes on. The page leaves
widgets/menus, since a hold's options are plain text, and widgets/shortcuts, since Escape is the
only shortcut.
