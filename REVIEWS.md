# Reviews

The six bugs below have since been fixed, and the owner has answered the questions. README.md says what
holds today.

## 2027-01-08, of 3be729f

I tried the built page in Chromium, at a desk's size and a phone's: odd text and hand-edited links,
underlining, retyping and pasting over a staged phrase, Undo, Try another with Back and Forward, 500
random edits and presses with a reload every 25, and saving posters of up to 788 mushrooms. Through a
staged, underlined melt at two paces, the totals always added up and the holds stood still. Outside
the page, I underlined every pair of tails and about 150 short words.

### Bugs, worst first

**1. Changing the wall's shape can panic while an underline's mushroom is touched.**
- Input: open `?say=_CONGRATULATIONS_&wall=tall`, touch the underline on the second line (or press
  Previous), and press Wide. Or start on the wide wall, touch the underline's right end, and press
  Tall. The ticket's `_Antidisestablishmentarianism_` does it too, from Tall to Wide.
- Right: the wall changes shape, and the card shows a mushroom of that underline or lets it go. With
  no underline, the card keeps its mushroom.
- Seen: "Something went wrong.", and "index out of range" in the console. The whole card vanishes,
  with Previous, Next and Let go. Escape or touching another cap brings it back. No design is lost.
- The card can also change word, with no error. With `_CONGRATULATIONS!_ _Mum_` on the wide wall,
  press Previous and then Tall. "The underline of “Mum”" becomes "The underline of “CONGRATULATIONS!”".

**2. A long paste over the whole phrase loses its middle, if it ends as the old phrase did.**
- Input: with "I never said I love you" in the field, select all, and paste "Roses are red and violets
  are blue, sugar is sweet and oh how I love you".
- Right: its first 60 characters, ending "sugar is sweet and oh ho", as when it's pasted into an empty
  field. All of the old phrase was replaced, so it should have no say.
- Seen: "Roses are red and violets are blue, sugar is swee I love you", with no warning. Over the
  opening sample, "The quick brown fox jumps over the lazy dog and keeps on running home." ends
  "keeps on ru.", with a full stop.

**3. The clock can run past its end.**
- Input: play `_CONGRATULATIONS,_ Mum` to the end on the wide wall, and press Tall.
- Right: a time that's within the melt, such as "16.5 of 16.5 s".
- Seen: "17.0 of 16.5 s".

**4. An underline with no tail can delay later beats by more than a second.**
- Input: "II rules", and then `_II_ rules`.
- Right: README.md says that with no tail, later beats start later "by under a second".
- Seen: the first reading moves from 6.4 to 7.5 s, and the end from 11.9 to 13.0. `_..._` adds 1.3 s,
  and `_--_` 1.4. It may be the README's figure that should change.

### For the owner to decide

- **Should an underline swallow tails?** It's where the ticket puts it. But at the usual 16 mm,
  `_jog_` looks like "joq", and the comma of `_yes,_` becomes a hook on the end of the line.
- **Should underlining a word with a tail change the timing?** "I love you" lasts 16.7 s, and
  `I love _you_` 18.9. README.md allows it, but the ticket says that the pace and holds stand.
- **May a cap shrink as the lettering thickens?** SPEC.md says that caps swell, and README.md makes an
  exception. The first underline cap of `_¡¡Hola!!_` has 868 µL at 16 mm, and 792 at 20.
- **May an underline's cap hide another?** At 20 mm, only about 6% of one cap can be touched in
  `_p,/(Ç@)g@ygÇç,)$$,$$`. In four likelier phrases, at least 30% of every cap could be.
- **Should the page say when it cuts a phrase at 60 characters?** It never does. Underscores count, so
  pasting `_ever_` over "ever" in a full phrase leaves `_eve`, and the word loses a letter.

## 2027-01-08, of 3074382

I looked where the review above didn't, in the built page in Chromium. Its four bugs are still open,
since the code hasn't changed.

I typed new phrases over the samples key by key, made about 40 everyday edits to staged phrases, and
1,600 random ones with odd spaces and invisible characters. I tried dead keys, an input method at the
60-character limit, and the accents' cards. I dragged beats across wrapped rows by mouse and emulated
finger, and touched caps while zoomed and while they melted. I looked at a 320-pixel phone, one on its
side, dark mode and forced colours. Posters kept looping in an `<img>`, and after three minutes in a
hidden tab. Nothing panicked. I didn't try other browsers, a real touch screen or a screen reader.

### Bugs, worst first

**1. A new phrase takes the old one's order, joins and holds, if a word only begins like an old word.**
- Input: open the page, which shows "Make no small plans." Select all of the field, and type "Make
  noise all night" key by key.
- Right: Make | noise | all | night, with no holds, as when it's pasted. Only one of the four chosen
  words is there, and none was respelled. README.md says that's a new phrase, which "ripens as written,
  with no joins or holds". Typing "Make music all night" does give that.
- Seen: Make night | all | noise, with two holds of 2 s, and no warning. The row changes at "Make no",
  and doesn't change back as the word goes on.
- Likewise, "I love your new hat" typed over the second sample gives love your | I | new | hat, and
  "Nothing cancels a good day" over the third gives a | cancels | Nothing | good | day. "A small note
  for Mum" over the first keeps its order, but gains two holds and lasts 34.6 s in place of 28.4.

**2. The card says that half of a circumflex or a caron is all of it.**
- Input: type "fête", and touch each of the two caps of the accent, or reach them with Next.
- Right: "Part 1 of 2" and "Part 2 of 2", as for any other stroke that two mushrooms share, or a name
  for each half, as the dots of ä have. SPEC.md says that a cap shows "the stroke it will become".
- Seen: both cards say "The circumflex of “ê”" and "All of it, in a family of 7". One has 1,758 µL and
  the other 1,474, and each outlines just one arm. â and ǎ do the same.

### For the owner to decide

- **Should a sample's staging come back in a phrase that a visitor types from scratch?** This is apart
  from bug 1, and README.md allows it, since half of the words are the same. But the visitor never chose
  that order. Select all on the opening page and type "It is no small thing". It ripens as
  It thing | small | no | is, with two holds.
- **Should the accents on ǿ, ǽ and ĵ sit as they do on ó and î?** The shapes are left to us. Those of
  ǿ and ǽ float at a capital's height, well above that of ó, and ĵ keeps its dot under the accent.
- **Does it matter that the address lags behind fast typing?** After about 60 quick keys, a reload or
  Back within a fifth of a second lost the last one or two letters. After 0.4 s, nothing was lost.
