# letterproof

Watches a UFO font on Linux. After each save it finds the real changes, follows them through
borrowed parts, attachment points and spacing groups, and picks a few of your words that show all
the consequences. Each script gets a sheet, which says why each word was chosen.

## Running it

Build it with `stet build`, which writes `tmp/main`. Then try it on a copy of the example:

    cp -r example tmp/demo
    tmp/main tmp/demo/Round.ufo --words tmp/demo/words.txt --out tmp/demo/proofs --once
    sed -i 's/y="510"/y="540"/' tmp/demo/Round.ufo/glyphs/o.glif
    tmp/main tmp/demo/Round.ufo --words tmp/demo/words.txt --out tmp/demo/proofs --once
    cat tmp/demo/proofs/0001/latin.txt

The first run only records the font. The second finds the taller o:

    Proof 1: Latin
    2 words for 3 consequences, and 0 with no sample word

    cocoon
      o: outline changed
      c: spaced like o in public.kern2.round

    cón
      oacute (ó): borrows o (outline changed)

`latin.html` beside it draws those words as they are and as they were. The Cyrillic sheet has a word
for о, and the Greek one lists ο as having no sample word.

Without `--once` it keeps watching until you stop it, and each save that changes something gets the
next numbered folder. Edits that were made while it was off are found when it starts.

- `--words PATH` is a UTF-8 word list, or a folder of `.txt` lists, and may be repeated. Spaces or
  lines separate the words, and a line that starts with `#` is a comment. To sample glyphs that
  can't be typed, name them, as in `/T/a.sc/b.sc`.
- `--out FOLDER` holds the proofs of one font. You may delete old ones. The hidden `.baseline` there
  is the font that the next save is compared with.
- `--settle 300ms` is how long the font has to be left alone before a save counts as finished.

Circular borrowing, missing parts and unreadable files are reported on standard error and on each
sheet. With `--once` the exit code is 1 if there are any. It's 2 if the program couldn't do its job.

Words are set with kerning and mark attachment, but with no OpenType features, so ligatures and
Arabic joining forms only appear in words that name them.

## What's proved

- A glyph that differs between two versions is affected. If its outline, parts, width or attachment
  points differ, so is every glyph that's built from it, however indirectly. A change of outline,
  parts or width also affects the whole of any spacing group that it reaches.
- In the plan of a proof, each affected glyph is either a reason for a chosen word or is listed as
  having no sample word. It's only listed if no word was found to show it.
- When words are picked from those found for a script, each shows something that no other picked
  word does. There may still be a smaller set of words.
- Comparing two versions of the font that read the same makes no proof.

## What's only tested

- That the same shapes read the same, however an editor writes them, and that each save is compared
  with the right baseline.
- Finding which words show a glyph, a kerning pair or an attachment point, and writing the plan out
  as text and pictures. The pages haven't been tried in a browser.
- Following edits of kerning and of groups, and that no glyph is affected needlessly.
- Reporting circles, missing parts and damaged files, and going on without them.
- Waiting out a save, whether the editor writes in place, or removes or replaces the folder.
- That a kill, a power cut or a failing disk leaves each change with one whole proof.
- Speed: on a font of 65,535 glyphs with 500,000 words, a proof takes one to three seconds.

The limits in package.stet are checked at run time, and let it write only inside `--out`.
