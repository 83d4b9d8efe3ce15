# Reviews

## 2027-01-08, of 3be729f

I tried the built page in Chromium, at a desk's size and a phone's: odd text and hand-edited links,
underlining, retyping and pasting over a staged phrase, Undo, Try another with Back and Forward, 500
random edits and presses with a reload every 25, and saving posters of up to 788 mushrooms. Through a
staged, underlined melt at two paces, the totals always added up and the holds stood still. Outside
the page, I underlined every pair of tails and about 150 short words.

### Bugs, worst first

**1. Changing the wall's shape can panic while an underline's mushroom is touched.**
- Input: open `?say=_CONGRATULATIONS_&wall=tall`, touch the underline on the second line (or press
  Previous), and press Wide. Or start on the wide wall, touch the underline's right end, and press
  Tall. The ticket's `_Antidisestablishmentarianism_` does it too, from Tall to Wide.
- Right: the wall changes shape, and the card shows a mushroom of that underline or lets it go. With
  no underline, the card keeps its mushroom.
- Seen: "Something went wrong.", and "index out of range" in the console. The whole card vanishes,
  with Previous, Next and Let go. Escape or touching another cap brings it back. No design is lost.
- The card can also change word, with no error. With `_CONGRATULATIONS!_ _Mum_` on the wide wall,
  press Previous and then Tall. "The underline of “Mum”" becomes "The underline of “CONGRATULATIONS!”".

**2. A long paste over the whole phrase loses its middle, if it ends as the old phrase did.**
- Input: with "I never said I love you" in the field, select all, and paste "Roses are red and violets
  are blue, sugar is sweet and oh how I love you".
- Right: its first 60 characters, ending "sugar is sweet and oh ho", as when it's pasted into an empty
  field. All of the old phrase was replaced, so it should have no say.
- Seen: "Roses are red and violets are blue, sugar is swee I love you", with no warning. Over the
  opening sample, "The quick brown fox jumps over the lazy dog and keeps on running home." ends
  "keeps on ru.", with a full stop.

**3. The clock can run past its end.**
- Input: play `_CONGRATULATIONS,_ Mum` to the end on the wide wall, and press Tall.
- Right: a time that's within the melt, such as "16.5 of 16.5 s".
- Seen: "17.0 of 16.5 s".

**4. An underline with no tail can delay later beats by more than a second.**
- Input: "II rules", and then `_II_ rules`.
- Right: README.md says that with no tail, later beats start later "by under a second".
- Seen: the first reading moves from 6.4 to 7.5 s, and the end from 11.9 to 13.0. `_..._` adds 1.3 s,
  and `_--_` 1.4. It may be the README's figure that should change.

### For the owner to decide

- **Should an underline swallow tails?** It's where the ticket puts it. But at the usual 16 mm,
  `_jog_` looks like "joq", and the comma of `_yes,_` becomes a hook on the end of the line.
- **Should underlining a word with a tail change the timing?** "I love you" lasts 16.7 s, and
  `I love _you_` 18.9. README.md allows it, but the ticket says that the pace and holds stand.
- **May a cap shrink as the lettering thickens?** SPEC.md says that caps swell, and README.md makes an
  exception. The first underline cap of `_¡¡Hola!!_` has 868 µL at 16 mm, and 792 at 20.
- **May an underline's cap hide another?** At 20 mm, only about 6% of one cap can be touched in
  `_p,/(Ç@)g@ygÇç,)$$,$$`. In four likelier phrases, at least 30% of every cap could be.
- **Should the page say when it cuts a phrase at 60 characters?** It never does. Underscores count, so
  pasting `_ever_` over "ever" in a full phrase leaves `_eve`, and the word loses a letter.
