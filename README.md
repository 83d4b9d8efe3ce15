# The Ink Cap Alphabet

Type a phrase, and it comes up as a crowd of shaggy ink caps on a tiled wall. They open, curl and
drip, and their puddles creep together into your words. The page is HTML and SVG, written in Stet.
Stet's pages are experimental, and this one has only been tried in Chromium.

    stet run --watch    # serves it at http://127.0.0.1:8080, with Node 22.15 or later
    stet test           # some of the tests need Chromium
    stet test --scripts # also plays a saved poster in Chromium
    stet prove

## Using it

- **Type** up to 60 characters, and press Enter or **Melt**. The slider scrubs either way.
- **Underline** a word by typing it as `_never_`.
- **Touch** a cap or a puddle to see its ink and its stroke. Previous and Next do that by keyboard.
- **Thicken** the lettering, from 8 to 20 mm, and the caps swell where they stand.
- **Drag the words** under the wall to choose which ripens first. Press a reading to jump to it.
- **Stage it.** Join neighbours into a beat, hold a reading so that it sinks in, and choose a pace.
- **Save the poster** as an SVG that loops in a browser, wide or tall. The first phrase's is 4.7 MB.
- **Copy a link** to send the melt to someone. The design is kept in the page's address.
- **Try another** shows a sample, and the browser's Back returns to your own design.

## Beats, holds and pace

- A patch is a word. A beat is a run of joined words in the Ripens row, or a word by itself. Its
  words start together, and it ends when its last ink has run. It's dragged whole, with its hold.
- Each beat has a reading, which can be held for 0 to 10 seconds. The stalks finish bowing, the wall
  stands still that long, and then the next beat starts. At 0 it starts as soon as this one ends.
- Joining keeps the later beat's hold, and parting leaves the hold with the later part. The last
  beat's hold is remembered, in the link too, but isn't offered or used.
- The pace is ½, 1, 1½ or 2. The opening 1.2 seconds, the holds and the poster's closing 4 seconds
  are real seconds at every pace. Changing it leaves the wall as it looks, and Try another keeps it.
- The link between two tiles joins them, and the scissors between two words part them. A hold is
  chosen beside its reading. The samples hold each reading but the last for 2 seconds.
- Pointing at a word in the row, or focusing it, draws a box round its patch on the wall. A phone
  can't show both at once, so there the row also has a small plan of the wall.
- A link has `beats=3-2-1` for the words in each beat, `holds=2-3-0` and `pace=1.5`, where they
  aren't the defaults. Each of those is ignored, whole, if it makes no sense.
- The melt keeps to the clock, however few frames there are. It waits only while the tab is hidden.

**Frame rate.** "I do not think that I will ever be able to stop loving you", as one beat, plays at
about 25 frames a second over its 8 seconds, and about 10 while all 217 caps are dripping. That's in
headless Chromium on four cores with no GPU. With the processor slowed four times, to stand for a
phone, it's 12 and 2, and still takes 8 seconds.

## Editing and the order

Dragging, joining, parting or changing a hold chooses the order for the phrase as it stands, and so
does opening a link or reloading. Any of those restarts the melt, and so does a change of words.

- Adding or removing words leaves the others in their order. New words ripen last, as written.
- Respelling one word at a time keeps its turn. A word that's rubbed out passes its turn to one
  that's typed in its place.
- A word that's still being typed counts only as it's now spelled, so "noise" is never taken for "no".
  It's finished once you type a space or edit another word, and any change after that is a respelling.
- A key that's typed over the whole phrase starts from scratch, even if that was just one word.
- If the chosen order is the written one, the phrase goes on ripening as written.
- If fewer than half of the chosen words remain, counting those that were respelled one at a time,
  it's a new phrase. That ripens as written, with no joins or holds. They wait with the order for its
  words to come back. The pace stays.
- A word that keeps, passes on or regains its turn does the same with its beat. A beat with no words
  left drops out, and comes back with its hold.
- An added word is a beat of its own, with no hold. But in a phrase that ripens as written, one that's
  added between two words of a beat joins that beat.
- Unless it makes a new phrase or brings the old one back, an edit never joins, parts or reorders two
  untouched words.

**Where a word's beat is unclear,** the words that stayed put win. A word that can't have its own beat
without joining or parting others is staged as an added word would be. So if "Happy birthday" is a
beat, and "birthday" is cut out and put after "Mum", it's a beat of its own. An added word that has
joined a beat stays in it.

**Which word is which?** Words are matched in reading order, by spelling first and then by place. So
of two like words, the first is the old one unless the spaces or the neighbours say otherwise, and
where several words have gone, an unknown one takes the turn of the last to go. A chosen word that's
moved, or typed again, has its own turn, though it may go last if that has been passed on. Rubbing a
word out can make a new phrase, and then only a word that the order knows brings it back.

## Underlines

- An underscore anywhere in a word underlines all of that word, with its punctuation, and no other.
  It counts toward the 60 characters, but grows nothing and gets no warning. Underscores with nothing
  that grows beside them aren't a word.
- The underline is straight, with round ends, as thick as the lettering and 26 mm below an L's foot.
  It runs from the word's leftmost stroke to its rightmost, or is 30 mm long and centred if that's
  longer. Those are measured at the middles of the strokes. A broken word has one on each line.
- It stops short of any part of a letter that's in its way, such as a tail, and starts again after it.
  At 20 mm it stops 3½ mm short, and its ends' middles are in the same places at every thickness.
- A piece under 25 mm long, between its ends' middles, is left out. So a word with no room, such as
  `_g_`, has no line on the wall. It's still underlined in the row and the readings.
- It has mushrooms of its own, in the word's patch and beat. The Ripens row and the readings show the
  word underlined, without its underscores.
- An underline never moves a letter or changes the size of the wall. Adding or removing underscores
  never changes a word's turn, beat or hold. A phrase with none has no underline.
- It ripens with the first letter above it, and doesn't wait for tails. Its beat ends when its ink has
  run too, so later beats can start later: seldom by a second at pace 1, and never by more than 2.1.
- Its card names the word, and frames just the touched mushroom's part of the line. Previous and Next
  come to it after its word.
- When any word is underlined, the current reading is tinted, and not underlined in red.

## What grows

- The alphabet has A to Z, ç, ø, æ, œ and ł in both cases, ß, digits, common punctuation, a heart,
  % @ $ £ € ¿ ¡ and seven accents (à á â ã ä ǎ å). Any letter but ç can have one, as in ǿ.
  An accent takes the place of the dot of an i or a j.
- A letter from A to Z with any other accent, or with several, grows bare, and the page names it once.
  An accent that's typed as a separate mark counts the same.
- Anything else is left out, and the page says so. That includes đ, ħ and þ, which Unicode treats as
  letters of their own. Invisible characters, such as a soft hyphen, are passed over in silence.
- The field and the link keep what was typed.
- An edit that would pass 60 characters loses the end of its own text, and all that wasn't selected is
  kept. The page says so by the field, until the next edit that fits or another design is opened. It
  says so for a link with too long a phrase, too.

## Other rules

- A drip hangs on a thread, and is the cap's until it touches the enamel. So is a cap's black rim.
- The black that's drawn may differ from the exact amounts by 3% of a letter.
- Capitals are 100 mm tall, and the hollows 4 mm deep. Where two puddles overlap, the drip that lands
  first pays for that ink, or the earlier stroke's if two land together.
- A hollow can't be seen until its mushroom ripens. Then it looks like a groove, and never like ink.
  It's whole once its first drip has run in.
- The touched mushroom and its letter fill the card's picture, whole, and at one scale all through
  the melt.
- Wide and Tall keep the card's mushroom. An underline's may become another of the same underline, or
  be let go if the word has no line now. The clock keeps its time, up to the end, and a melt that's over
  stays over.
- Let go hands the focus to Next, as Escape does there. Escape anywhere else leaves the focus alone.

## Known limits

- The field also has a cap of 480 UTF-16 code units, which cuts without a note.
- A word that brings an order back, and is then typed on into another chosen word, may leave a
  different order than a paste would.

## The rules that it keeps

The proofs are about amounts of ink, the order of the words, and times. These are only tested:
reading the phrase into letters and underlined words, every shape and the area that it covers, all
that's drawn, and the page's controls. Nothing proves that the page can't panic.

A hollow is the piece of a stroke that one mushroom fills, and a turn is the time in which a beat
melts. "Every symbol" means the 106 plain ones and the 434 accented letters.

**The ink in the puddles equals what the caps have lost.**
- Proved: the amounts agree to the microlitre at every moment, for each mushroom and for the whole
  wall, whose totals are the sums of its mushrooms'. A cap is full until it ripens and empty after
  its last drip, and ink never runs back up.
- Tested: the page shows those amounts, and a cap's area is in proportion to its ink. For every
  symbol at three thicknesses, the black cells match the amount at the end, and are within 3% of the
  letter's ink at moments sampled through the melt. Each plain symbol's paths meet that 3% too, at
  all 13 thicknesses, when measured without the grid. No letter's ink reaches a neighbour's.

**Each mushroom is the right size, and in the right place.**
- Proved: the wall has each letter of the phrase, in order, with one mushroom for each hollow. Ink is
  counted on a half-millimetre grid, at the chosen thickness. Each drip carries a microlitre for each
  cell that it's the first to reach, so a letter's caps pay for each of its cells exactly once.
- Only tested: a mushroom's place, and finding the cells. For every symbol at three thicknesses, the
  finished paths are also measured without the grid, and agree to 1%, or to 16 µL a cap if that's
  more. In a sample phrase, each cap's dripping lip stays above its hollow.
- Only tested: every full cap of every symbol grows with each step of thickness. One that's partly
  melted may shrink a little, where a neighbour now takes more of a crossing.

**An underline moves no letter, and changes no word's order, beat or hold.** It can make its beat
last longer, so that later ones start later.
- Proved: underlining a word doesn't resize the wall, move a letter or take any of a letter's ink.
  Only a marked word has an underline.
- Proved: an edit that only adds or removes underscores leaves the order, beats and holds as they
  were. The page checks each time that the number of words hasn't changed. Recognizing such an edit is
  only tested, and so is that it makes no difference to later typing.
- Proved: an underline's mushrooms keep the rules here for ink, beats and holds.
- Only tested: its place and length, and that it ripens with the first letter above it. The 2.1 seconds
  come from a search of all the words that melt quickly enough to matter.
- Only tested: under every symbol, and in 90 random phrases, it keeps 3 mm from each letter at the
  thickest, stops within 5 mm, and has just the pieces that there's room for.
- Only tested: with each plain symbol underlined, at three thicknesses, the ink that's drawn is what
  the caps held, to 1%. It's within 3% through the melt for those with tails. Its caps swell with each
  step of thickness, under any one plain symbol, in some words, and in pieces of 25 to 165 mm.

**Any cap can be touched.**
- Proved: the mushroom that's found for the card after a change of shape is on the new wall, in the
  same word, and in an underline just if it was before. It's let go only if there's none. It's only
  tested that a letter keeps the very same one, and that the clock stays within the melt.
- Only tested: in 800 random phrases at the thickest, a fifth of every cap shows in the first crowd.
  Nothing guarantees it for every phrase, and an open cap can hide another for a moment. Previous and
  Next reach them all. No control lies over the wall, and each symbol's caps fit on their cards.
- With every word underlined, that fifth shows in 600 random phrases too. But in 300 that are all
  tails, one cap of an @ shows less, and in a larger trial other phrases had one in a thousand or so.
- Only tested: for each plain symbol and each accent, at the thinnest and thickest, the mushroom and
  its letter stay inside their frame through the melt, and come within 10 mm of each side. Enter,
  Space or Escape on any control leaves the focus there, or hands it from Let go to Next.

**Nobody could read the first crowd.**
- Proved: no mushroom is ripe at the start. The part of a hollow that's to be shown is zero until its
  mushroom ripens, and so is the part that's to be filled until its first drip lands.
- Tested: for every symbol, an unripe mushroom is drawn as just a stalk and a cap, with no black. On
  the page, a later word's hollows stay hidden while an earlier one melts. In four phrases, the caps
  stray from the letters' shapes by more than a stroke's width on average.
- No test can say what a person might make out. Touching a cap does show its stroke, as it should.

**Every black mark can be traced to a drip.**
- Proved: a puddle never has more ink than its landed drips carried, and its amount changes only
  during the time that a drip is flowing.
- Tested, on a few symbols: a drip is drawn touching the puddle at those times, the puddle grows
  round the place where it lands, and touching the ink finds its mushroom.
- Tested: a hollow's colours stand out from each tile's, and are all far lighter than ink.

**Finished letters stay crisp, with their holes open.**
- Proved: the part of a hollow that's to be filled is all of it, after its last drip.
- Only tested: every symbol, at all 13 thicknesses, has the right number of pieces and holes, and a
  6 mm square fits in each hole. At the thinnest and thickest, edges are within a third of a
  millimetre of a true stroke.

**Beats ripen in the order chosen.**
- Proved: an order has each word exactly once. Moving, joining, parting or holding a beat does just
  that, with the holds going as above. The wall's turns come in that order and don't overlap. Each
  mushroom ripens and loses all its ink within its own beat's turn, and the melt lasts until every
  turn is over.
- Only tested: a beat's words start together, each melts as it does alone, and the beat ends no later
  than its last ink.
- Proved: whatever is typed, the page remembers the order, beats and holds that were last chosen. A
  new phrase ripens as written, with no joins or holds. If the written order was chosen, every phrase
  ripens as written. Otherwise words ripen in the order of the chosen words that they're matched
  with, and unmatched ones go last, as written.
- Proved: the words to the left and right of an edit keep their order and their holds, and no two of
  them are joined or parted. That's unless the edit makes a new phrase or brings the old one back.
- Only tested: where an edit starts and ends, the words between two changes in one paste, which chosen
  word an edited one is matched with, and what counts as a new phrase. So it's only tested that an
  order comes back with its words. Random runs of typing, rubbing out, pasting, dragging, joining and
  parting are compared with a model.
- Only tested: a phrase that's typed from scratch is new just when it has fewer than half of the chosen
  words, after every key. That's tried on random phrases whose words begin like each other.
- Tested: dragging gives the order that's shown, and the page draws the words in that order. The link
  keeps the beats, holds and pace.

**Nothing moves in a hold, and staging changes only when things happen.**
- Proved: each turn starts just as the one before it ends, or just after that one's bows and its hold.
  All through the opening and each hold, every mushroom has either bowed or yet to begin.
- Proved: the clock runs the pauses that it's given in real time, at every pace, and all the rest at
  one steady speed. Any moment of the melt can be turned into real time and back, exactly.
- The proofs about ink hold for any beats, holds and pace.
- Only tested: those pauses are the opening and the holds, and that speed is the chosen pace. The page
  and the poster keep to that clock, and what they draw stands still in a hold. A change of pace
  leaves the page's wall as it is. In one phrase, staging changes nothing on the wall but its times.

**The poster is the same melt.** It has the page's shapes, moved in straight lines between keyframes.
- Only tested: the posters of each plain symbol and nine accented letters, at the thinnest and
  thickest, of one phrase, of underlines, and of a staged one at each pace, are played from their text
  and looked at every 67 ms of the melt. A letter's puddles, with overlaps counted once, are within 3%
  of its ink of the right amount, and each cap within 3% of its own. No hollow or puddle shows early.
  While ink flows, a drip reaches from within 3 mm of the lip to within 1 mm of where it lands, until
  it thins away in its last 15 ms.
- test/poster.mjs saves two small posters from the built page, one of them staged and underlined, and
  watches each play and start again in Chromium. Its ink is within 3% of the page's totals at 25
  moments in each of three loops.

## The code

- site/src/rules/ has the alphabet, the ink and the timing, with no vars or views. Begin with
  drips.stet, family.stet and wall.stet. A file's last part defines the words that its claims use.
  underline.stet sets an underline's pieces as a glyph, which the wall then grows among its letters.
  order.stet has the beats and holds, and tempo.stet the pace. choice.stet, seating.stet and cue.stet
  carry the order and beats through edits.
  Long proofs are saved in proofs/found/, so commit what `stet prove` changes there.
- site/src/art/ turns a wall and a time into shapes, for both the page and the poster.
- site/src/studio.stet has the state, and the files beside it have the views.

It uses Stet's look, icons, toasts, tooltips, extra/sortable and extra/zoomable. A cap's card isn't a
tooltip, since it has to stay open under a finger while the melt goes on. It leaves widgets/menus,
since a hold's options are plain text, and widgets/shortcuts, since Escape is the only shortcut.
