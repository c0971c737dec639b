# Reviews

## 2027-01-09, at 4449741

### What was tried

All of it was on the built program, and showed nothing wrong except as listed below.

- 3,000 random fonts, edits and lists, half with `--fill`, with circles and missing parts. Each
  consequence was shown or listed, a mixed word was used just when it had to be, and a second run
  made no proof.
- 240 runs stopped at random moments by INT, TERM, HUP or KILL. The next run always left the one
  right proof.
- Odd names for the font, its files, the lists, `--out` and the working folder; links; other
  spellings of numbers; empty, repeated, Latin-1 and UTF-16 lists; and writes beside a watcher.
- 62,000 glyphs of 250 points with 500,000 words, 500,000 edited pairs, 2,000 edited pairs against
  a group of 20,000, and a word of a million letters. None took more than 8 seconds.

The pages were read as text, and not seen in a browser.

### Bugs, worst first

Each starts from a recorded font with a plain glyph for every character that's named.

**1. Some letters with a mark are only found if they're typed as one character.**

- Input: the font has ब, ड, ी, the nukta U+093C, and ड़ (U+095C). The only word is बड़ी, typed as
  U+092C U+0921 U+093C U+0940, which is its NFC form. Widen the glyph for U+095C.
- Right: the word is the sample. NOTES.md says "An accented letter is set in as few glyphs as the
  font allows, however it was typed", and rule 2 lists a glyph only if no word shows it.
- Seen: the glyph is under `NO SAMPLE WORD`. With U+095C typed in the word, the word is chosen.
- The same happens for ज़ (U+095B), Hebrew שׁ (U+FB2A) and Yiddish פֿ (U+FB4E). If the font has
  U+095C but no nukta of its own, the whole word is skipped, so a widened ब has no sample either.

**2. A word that starts with a script's own digit gets that script's sheet and direction.**

- Input: the words are `۱۰km, km`, with the Persian digits U+06F1 U+06F0. Widen k.
- Right: only a Latin sheet. NOTES.md says "A word's script is that of its first letter", and
  README.md says the same of its direction.
- Seen: there's also an Arabic sheet, with just `۱۰km,` for `k: width changed`. Its page sets the
  word from right to left, with the comma at the far left. This is the kind of stray sheet that the
  last ticket complained of, and the word isn't mixed, so it isn't passed over.
- With `۱۰km,` as the only word, change the pair of m and comma from -10 to -40. The pair is listed
  as having no sample word, though the word has it.
- Likewise `Ⅷвек`, which starts with U+2167, goes on the Latin sheet when в is widened.

**3. A watcher whose output goes to a file in the font keeps waking itself.**

- Input: in the font's folder, run `letterproof . --words ../words.txt --out ../proofs >> nohup.out`,
  which is where `nohup` would put it. Save nothing.
- Right: one line, and then silence, since there has been no save.
- Seen: it reads the font again and prints `no real changes` three times a second, until it's
  stopped: 33 lines in 10 seconds.
- Any other file there counts as a save too. While `data/log` in the font was added to ten times a
  second, a real edit got no proof. It came once those writes stopped, five seconds later.

**4. Some halves round toward zero.** This one is slight.

- Input: a point's x is `512.0015`, and is saved again as `512.002`.
- Right: no proof. NOTES.md says that numbers which round to the same thousandth are the same, and
  that halves round away from zero.
- Seen: a proof. Saving it as `512.001` instead gives `no real changes`.

### For the owner to decide

These look deliberate, but could hurt.

- **A list that can't be read uses up the change.** Put one Latin-1 `café` in the only list, and
  widen n. The list is reported, and the proof has n with no sample word. Mend the list, and the next
  run says `no real changes`, so that edit never gets its words. A link in a folder of lists that
  leads out of it does the same, and the first run warns of neither. Should the proof wait?
- **Some lists are passed over without a word.** One in UTF-16 with no byte order mark gives no
  samples and exits with 0. In a folder that has other lists, `B.TXT` isn't read.
- **A slip can still be a sample.** This is the open question in NOTES.md. With the words `нon no`
  and both n and н widened, `нon` is alone on a Cyrillic sheet. With `Tоn Ton он` and the pair of T
  and Cyrillic о edited, `Tоn` is the Latin sheet's only word, and nothing marks it as mixed.
- **Arabic and Indic words aren't shaped, and the sheet doesn't say so.** A widened initial beh has
  no sample word though `باب` is in the list. In `कि` the vowel is drawn after its consonant, and
  not before it. README.md mentions joining forms, but not that order.
- **Groups named `@MMK_L_…` or `@MMK_R_…` count as spacing groups,** though in UFO 3 they're only
  leftovers from UFO 2. With o and c in an old `@MMK_R_round`, and o alone in `public.kern2.round`,
  widening o gives `c: spaced like o in @MMK_R_round`. Neither README.md nor NOTES.md says so.

## 2027-01-09, second review, at 8009461

The code is the same as above, so those four bugs still stand.

### What was tried

All of it was on the built program, and showed nothing wrong except as listed below.

- Where parts, attachment points, marks and kerning meet, in sound fonts and broken ones, and other
  ways of writing a shape or a word.
- A running watcher on 60,000 glyphs, rewritten in place, removed, renamed over, and rewritten while
  the watcher was paused. Each save got one proof within two seconds, and memory didn't pile up.
- Lists, folders of lists and links to them, replaced under a watcher.
- The baseline cut short or altered at each byte, low limits on file size and open files, a pipe in
  place of a glyph, and one font inside another.

There was no browser to use, so the pages are still only read as text.

### Bugs, worst first

**5. An accented letter whose base is missing is set as a combining mark,** if it has no character.

- Input: add `oacute.sc` to the example font, 560 wide, with no character and the parts `o.sc` and
  `acutecomb`. There's no `o.sc`. The only word is `/o/oacute.sc/n`. Record that, and change the pair
  of o and oacute.sc from -10 to -40.
- Right: the word shows the pair, as it does when `o.sc` exists. NOTES.md says that such a glyph "is
  drawn without that part", and that words with it are still used.
- Seen: the pair is under `NO SAMPLE WORD`. The page draws oacute.sc on top of the o, with no width
  and no kerning, so the word is 1,120 units wide and not 1,640.
- It also spoils the proof of unrelated glyphs. Move o's `top` instead, and that word is given for
  `point top of o`, though it has no mark. With `--fill` and just the word `no`, the control string
  is `/n/n/o/oacute.sc/n/n`, and not `/n/n/o/acutecomb/n/n`.
- When a base is removed, even a letter with a character gains a point that it never had: removing o
  lists `point _top of oacute (ó): marks attach differently`.

**6. A mark that's built from another mark and something more doesn't borrow its `_top`.**

- Input: add a glyph for U+0310 to the example font, with no width or points of its own, made of the
  part `acutecomb` and a drawn dot. The only word is o, U+0310, n. Record that, and move o's `top`.
- Right: the word shows `point top of o`. NOTES.md says "A glyph borrows the attachment points of
  its parts unless it has its own", and names a mark's `_top` as one of them.
- Seen: the point is under `NO SAMPLE WORD`. The mark isn't attached, and is drawn between the o and
  the n in both versions. It's the same if the dot is a second part, but all is well with no dot.
- Move acutecomb's `_top` instead, and the new mark's `_top` is neither shown nor listed. With no
  dot, it's a reason for the word.

**7. A Hangul syllable that's typed as three jamo can be missed.** This one is slight.

- Input: the font has 뢨 (U+B8A8) and the jamo U+1105, U+116B and U+11BB, but no glyph for the
  syllable of the first two. The only word is those three jamo, which is 뢨 in NFD. Widen 뢨.
- Right: the word is the sample, as it is when typed as U+B8A8, or when the font has that shorter
  syllable. As in bug 1, how a letter was typed shouldn't matter.
- Seen: 뢨 is under `NO SAMPLE WORD`.

### For the owner to decide

These may be deliberate, but could hurt. None gives a warning.

- **Two glyphs with one character.** If a copy of n called `backup` keeps U+006E, every word is set
  with the copy, since its name sorts first. A widened n then has no sample word, despite `no`.
- **A UFO 2 font is accepted, but its groups with plain names are ignored.** With T kerned against
  `round`, adding n to that group gives `no real changes`. Should such a font be refused?
- **Some kerning and points can never be shown,** even with `--fill`, and neither README.md nor
  NOTES.md says so. They're a pair with a mark in it, such as T and acutecomb; a ligature's `top_1`;
  and a point that only a spacing vowel sign uses, as in Tamil `கி`. Each is listed as having no
  sample word, though a word has those glyphs side by side.
- **Some rewrites of a shape make a proof:** writing out a quadratic curve's implied point, calling
  a straight segment a `curve`, and saving a part's scale of 0.8333333 as 0.83333.
- **Ordinary text can be misread.** `/ʃu/`, as in a list of pronunciations, is taken to name glyphs,
  and skipped. Where two lists with byte order marks were joined, a comment at the start of the
  second is used as words. If the hyphen's glyph also has U+00AD, a word with a soft hyphen can be
  the hyphen's sample, though the text sheet shows no hyphen in it.
- **A change of only the em is put off.** Going from 1000 to 2000 gives `no real changes`, and then
  the next proof draws its previous version twice as large as the new one.
- **The baseline can be wrong or lost.** One flipped bit in it gave `T: outline changed` for an
  untouched font. If `--out` is removed under a watcher that's stopped before its next proof, the
  next run only records the font, so edits made in between get no proof.
