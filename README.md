# The Ink Cap Alphabet

Type a phrase, and it comes up as a crowd of shaggy ink caps on a tiled wall. They open, curl and
drip, and their puddles creep together into your words. The page is HTML and SVG, written in Stet.
Stet's pages are experimental, and this one has only been tried in Chromium.

    stet run --watch    # serves it at http://127.0.0.1:8080, with Node 22.15 or later
    stet test           # some of the tests need Chromium
    stet prove

## Using it

- **Type** up to 60 characters, and press Enter or **Melt**. The slider scrubs either way.
- **Touch** a cap or a puddle to see its ink and its stroke. Previous and Next do that by keyboard.
- **Thicken** the lettering, from 8 to 20 mm, and the caps swell where they stand.
- **Drag the words** under the wall to choose which ripens first. Press a reading to jump to it.
- **Save the poster** as an SVG that loops in a browser, wide or tall. The first phrase's is 4.5 MB.
- **Copy a link** to send the melt to someone. The design is kept in the page's address.

## Where the brief was silent

- A patch is a word, and one ripens at a time. Respelling one word keeps the order that you chose,
  and a larger change resets it. Either one, or a new order, takes the melt back to its start.
- A drip hangs on a thread, and is the cap's until it touches the enamel. So is a cap's black rim.
- Capitals are 100 mm tall, and the hollows 4 mm deep. Where two puddles overlap, the one that gets
  there first pays for that ink. A hollow can't be seen until its mushroom ripens.
- The alphabet has A to Z in both cases, digits, common punctuation, a heart and six accents
  (à á â ã ä ǎ). Anything else, such as ç or å, is left out, and the page says so.

## The rules that it keeps

The proofs are about amounts of ink and times. They cover calls that return, and say nothing of one
that panics. Shapes, and all that's drawn, are only tested.

**The ink in the puddles equals what the caps have lost.**
- Proved: the amounts agree to the microlitre at every moment, for each mushroom and for the whole
  wall. Ink never runs back up, and a cap is empty after its last drip.
- Tested: the page shows those amounts, and a cap's area is in proportion to its ink. For every
  symbol at three thicknesses, the black area matches the amount at the end, and is within 3% of the
  letter's ink at moments sampled through the melt.

**Each mushroom is the right size, and in the right place.**
- Proved: when a letter's melt is rehearsed on a half-millimetre grid, its caps are given exactly as
  much ink as wets the grid, with no cell counted twice.
- Tested: finding the cells that a puddle covers. Each cap's lip stays above its hollow, and every
  cap of every symbol grows with each step of thickness.

**Every black mark can be traced to a drip.**
- Proved: a puddle never has more ink than its landed drips carried, and its amount changes only
  during the time that a drip is flowing.
- Tested: a drip is drawn touching the puddle at those times, the puddle grows round the place where
  it lands, and touching the ink finds its mushroom.

**Finished letters stay crisp, with their holes open.**
- Only tested: every symbol, at all 13 thicknesses, has the right number of pieces and holes, and a
  6 mm square fits in each hole. At the thinnest and thickest, edges are within a third of a
  millimetre of a true stroke. Of the accented letters, a sample is tested.

**Patches ripen in the order chosen.**
- Proved: an order has each word exactly once, and gives each a turn that starts no sooner than the
  earlier ones end.
- Tested: a word's mushrooms melt within its turn, and dragging gives the order that's shown.

The poster is made from the same shapes as the page, with straight-line motion between keyframes.
For a dot and a dash, tests find its caps and puddles within 3% of their amounts. That it plays and
loops in Chromium was checked by hand.

## The code

- site/src/rules/ has the alphabet, the ink and the timing, with no vars or views. Begin with
  drips.stet, family.stet and wall.stet.
- site/src/art/ turns a wall and a time into shapes, for both the page and the poster.
- site/src/studio.stet has the state, and the files beside it have the views.

It uses Stet's look, icons, toasts, extra/sortable and extra/zoomable. It leaves widgets/tooltips,
since a cap's card has to stay open under a finger while the melt goes on, and widgets/shortcuts,
since Escape is the only shortcut.
