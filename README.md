# letterproof

letterproof shows a type designer everything that an edit did to a font. It watches a UFO font on
Linux, and after each save it finds the real changes and follows them through borrowed parts,
attachment points and spacing groups. It then picks a few of your own words that show all the
consequences. The result is a proof, which has a sheet for each script and says why each word was
chosen.

## Making a proof

These commands build the program, make the o of the example font taller, and print the proof. Run
them from the top of the project.

    stet build
    cp -r example tmp/demo
    tmp/main tmp/demo/Round.ufo --words tmp/demo/words.txt --out tmp/demo/proofs --once
    sed -i 's/y="510"/y="540"/' tmp/demo/Round.ufo/glyphs/o.glif
    tmp/main tmp/demo/Round.ufo --words tmp/demo/words.txt --out tmp/demo/proofs --once
    cat tmp/demo/proofs/0001/latin.txt

The first run only records the font. The second finds the taller o, and this is its Latin sheet:

    Proof 1: Latin
    2 words for 3 consequences, and 0 with no sample word

    cocoon
      o: outline changed
      c: spaced like o in public.kern2.round

    cón
      oacute (ó): borrows o (outline changed)

Open `latin.html` in the same folder to see those words drawn as they are and as they were. The
Cyrillic sheet has a word for о, and the Greek one lists ο as having no sample word.

In daily work, leave out `--once`. The program then keeps watching until you stop it, and each save
that changes something gets the next numbered folder. Edits that were made while it was off are
found when it starts.

Circular borrowing, missing parts and unreadable files are reported on standard error and on each
sheet. With `--once`, the exit code is 1 if there are any such problems. It's 2 whenever the program
couldn't do its job.

## Options

- `--words PATH` names a UTF-8 word list, or a folder of `.txt` lists, and may be repeated. Spaces or
  lines separate the words, and a line that starts with `#` is a comment. To sample glyphs that
  can't be typed, name them, as in `/T/a.sc/b.sc`.
- `--out FOLDER` holds the proofs of one font, and you may delete old ones. The hidden `.baseline`
  there is the font that the next save is compared with.
- `--once` proofs the changes since the last run, and exits.
- `--settle 300ms` sets how long the font has to be left alone before a save counts as finished.
- `--fill` shows what your words don't. Turning it on or off makes no proof.

Without `--fill`, your words are used as written. With it, each word also has two *forms*, one with a
capital first letter and one all in capitals. A form is only used where it's needed, and is headed
like `Ton (from ton)`. What still has no sample word stays listed and counted, and gets a *control
string*, which the page draws too:

    NO SAMPLE WORD
      comma (,): width changed
        /n/n/comma/n/n

Its *core*, here the comma, is the fewest glyphs that show the change, and it's set between plain
letters. What no core can show, such as a removed glyph, is marked `no control string`.

A word with letters of more than one script, such as `сontrol` with a Cyrillic с, is *mixed*. It's
probably a slip, so it's passed over unless no unmixed word or form shows the same thing.

NOTES.md has the exact rules for all of this.

## Limits

Most of these come with no warning.

Word lists:

- A list that can't be read, such as one in Latin-1, uses up the change: the proof is made without
  it, and mending the list makes no new one. The first run doesn't read the lists, so it can't warn.
- A link inside a folder of lists, or inside the font, can't be read if it leads out of that folder.
- A list in UTF-16 with no byte order mark gives no samples, and `B.TXT` in a folder isn't read.
- Text that starts with a slash, such as `/ʃu/`, is taken to name glyphs, and is usually skipped.
- If two lists with byte order marks were joined, a comment that starts the second is used as words.
- If only a mixed word shows something, it's the sample, and nothing marks it as mixed. It may be
  alone on its sheet. To be rid of it, add an unmixed word that shows the same thing.
- Forms use Unicode's capitals for no particular language. So ß becomes SS, a Turkish i becomes I,
  the Dutch ijs becomes Ijs, and Greek capitals keep their accents. Write such words out instead.

Setting and drawing words:

- Words are kerned and their marks attached, but no OpenType features are applied. Ligatures and
  Arabic joining forms only appear if a word or a control string names them, and the vowel of `कि` is
  drawn after its consonant.
- Direction follows one simple rule, and not Unicode's whole algorithm. Brackets aren't mirrored,
  direction marks have no effect, and Hebrew or Arabic inside a left-to-right word is drawn backward.
- If two glyphs have one character, words use the one whose name sorts first. So a copy of n that's
  called `backup` leaves n itself with no sample word.
- If the hyphen's glyph also has U+00AD, its sample may be a word with a soft hyphen, which the text
  sheet doesn't show.
- No word or control string can show a kerning pair with a mark in it, a ligature's `top_1`, or a
  point that only a spacing vowel sign uses, as in Tamil `கி`.
- Parts cut no holes in a glyph that borrows more than 10,000 parts and points, counting each use at
  any depth. Nor do they in the largest glyphs of a sheet that would borrow more than 20 million.

Finding changes:

- A UFO 1 or 2 font is reported as a problem, since its groups with plain names are ignored. Edits
  of them are missed until it's saved as UFO 3.
- Groups named `@MMK_L_…` or `@MMK_R_…` count as spacing groups, even as leftovers in a UFO 3 font.
- Some rewrites of the same shape make a proof: writing out a quadratic curve's implied point,
  calling a straight segment a `curve`, or saving a part's scale of 0.8333333 as 0.83333.
- A change of only the em makes no proof, and the next proof draws the two versions at different
  sizes.
- If inotify doesn't report a write, and the file keeps its size, time and inode, the write isn't
  noticed until the next save or start.
- Damage to `.baseline` isn't always noticed, and can make an untouched glyph look edited.
- If `--out` is removed, and no watcher makes a proof before it stops, the next run only records the
  font. Edits that were made in between get no proof.

Size:

- On four cores, a font of 65,535 glyphs with 500,000 words takes two or three seconds for a small
  edit. An edit of nearly every glyph takes from five to about fifteen, and can make over 200 MB of
  sheets.
- `--fill` took about 45 seconds when a font of that size, in many scripts, had the groups of 160,000
  pairs all emptied at once.

## What's proved

The compiler proves these rules for the steps between reading the files and writing the sheets.

- **A change reaches all that it should.** An edited glyph is affected. If more than its characters
  changed, so is every glyph that's built from it, and a change of shape affects the whole of any
  spacing group that it reaches. Edits of groups and pairs affect their glyphs, and each edited pair
  and each moved point of an affected glyph is a consequence too. A pair of zero may be left out.
- **Nothing is dropped.** Each consequence is either a reason for a chosen word or is listed as having
  no sample word. It's only listed if no word was found to show it, and a glyph is never listed if
  one of your words or forms is spelled with it.
- **The reasons are true.** A chosen word is one of your words or forms. It has each letter that it
  was chosen for, uses each such pair and point that the font still has, and is kerned differently
  wherever it's said to be.
- **No word is spare.** A script has at most one sheet, and each word there was found to show
  something that no other word on that sheet was. There may still be a smaller set of words.
- **Forms and mixed words give way.** Neither is chosen if all that it shows is glyphs that your
  unmixed written words are spelled with. A word is taken for mixed just when it's typed with letters
  of two scripts, and then it's only chosen for something that no other word on any sheet was found
  to show.
- **Missing parts are found.** Each is among the font's problems, and no other part is called missing.
- **A real change makes a proof, and the same font makes none.** If a glyph, its groups or a pair was
  edited, comparing makes a proof or fails with an error. The font that was proofed becomes the
  baseline, which is saved before the proof gets its numbered folder.

Each control string is checked before it's given, so it does show its consequence. The compiler also
checks that the program can only write inside `--out`. `stet prove --list-claims` lists every claim,
including some smaller ones about scripts, forms, borrowed points and the watcher.

## What's only tested

The proofs rest on the first three of these, so a mistake in one could still give a wrong sheet.

- Setting a word is only tested: which glyphs spell it, which are marks, which way it runs, and which
  kerning and points it uses. So is where a borrowed point lies.
- Finding the words that show a pair, a point, changed kerning or a part inside a letter is only
  tested, and so is that forms and mixed words give way for those.
- Reading the font, the lists and the baseline is only tested, as is handing the right fonts and
  words from each step to the next.
- Slow models check, on generated fonts and edits, that no glyph is affected needlessly, that each
  cause is true, that kerning which changed with a group is found, that a word takes the fewest
  glyphs, and that a control string is found whenever a core exists and has the best one.
- Tests read the text and the pages back, to check their words, reasons, problems and drawings, which
  sheet a word is on, and which word wins a tie. The pages haven't been tried in a browser.
- Tests cover circles, damaged files and old formats, and going on in spite of them.
- Tests on a simulated machine and on a real one cover waiting out a save, which files are part of
  one, and replaced folders. They check that the font and the lists are left alone, and that a kill,
  a power cut, a failing disk or a second run leaves each change with one whole proof.
- Scripts run a font of 65,535 glyphs with 500,000 words, but set no limit on the time.

To check all of it, run `stet prove --thorough` and `stet test --thorough --scripts`.
