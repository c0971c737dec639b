# letterproof

Watches a UFO font on Linux. After each save it finds the real changes, follows them through
borrowed parts, attachment points and spacing groups, and picks a few of your words that show all
the consequences. Each script gets a sheet, which says why each word was chosen.

## Running it

Build it with `stet build`, which writes `tmp/main`. Then try it on a copy of the example:

    cp -r example tmp/demo
    tmp/main tmp/demo/Round.ufo --words tmp/demo/words.txt --out tmp/demo/proofs --once
    sed -i 's/y="510"/y="540"/' tmp/demo/Round.ufo/glyphs/o.glif
    tmp/main tmp/demo/Round.ufo --words tmp/demo/words.txt --out tmp/demo/proofs --once
    cat tmp/demo/proofs/0001/latin.txt

The first run only records the font. The second finds the taller o:

    Proof 1: Latin
    2 words for 3 consequences, and 0 with no sample word

    cocoon
      o: outline changed
      c: spaced like o in public.kern2.round

    cón
      oacute (ó): borrows o (outline changed)

`latin.html` beside it draws those words as they are and as they were. The Cyrillic sheet has a word
for о, and the Greek one lists ο as having no sample word.

Without `--once` it keeps watching until you stop it, and each save that changes something gets the
next numbered folder. Edits that were made while it was off are found when it starts. If a run was
killed with a proof all but done, the next one first prints `finished proofs/0001, which an earlier
run left`.

- `--words PATH` is a UTF-8 word list, or a folder of `.txt` lists, and may be repeated. Spaces or
  lines separate the words, and a line that starts with `#` is a comment. To sample glyphs that
  can't be typed, name them, as in `/T/a.sc/b.sc`.
- `--out FOLDER` holds the proofs of one font. You may delete old ones. The hidden `.baseline` there
  is the font that the next save is compared with.
- `--settle 300ms` is how long the font has to be left alone before a save counts as finished.
- `--fill` shows what your words don't, as described below. Turning it on or off makes no proof.

Only some of the font's files are part of a save: those that the program reads, however they're
reached; any `.plist` or features.fea at the top; and anything in `images`, or in a top-level folder
whose name begins with `glyphs`. Writing, creating, removing or replacing one of them counts, as does
creating, removing or replacing the font's folder. Nothing else starts a comparison or delays one, so
a log may be kept in the font.

Paths keep naming the places that they named at the start, so the font may be given as `.` even if
your editor replaces its folder. A watcher refuses a path that it can't follow, such as one in /proc.

Circular borrowing, missing parts and unreadable files are reported on standard error and on each
sheet. With `--once` the exit code is 1 if there are any. It's 2 if the program couldn't do its job.

A font whose metainfo.plist says that it's UFO 1 or 2 is reported in the same way, since edits of
its groups may be missed until it's saved as UFO 3. It's no problem if that file is missing or can't
be read.

Words are set with kerning and mark attachment, but with no OpenType features, so ligatures and
Arabic joining forms only appear in words that name them, and in control strings.

Only a glyph that's made wholly of marks borrows a point such as `_top` from its parts. So a mark
with an outline or a plain part in it needs its own `_top`. A part that's missing, or left out for a
circle, counts as plain, unless the glyph's own character is a combining mark.

A word's script decides its sheet and its direction, and is that of its first letter that has a
script of its own. So `۱۰km` is Latin. A word with no such letter goes by its first character that
has a script, so `۱۰` is Arabic. A word that names its glyphs goes by the first of them that has a
script, even if that's a digit or a mark, and so does the direction of a control string.

A word runs from right to left if its script does. Within it, a run of left-to-right letters and
decimal digits (other than N'Ko's and Adlam's) is drawn from left to right, with its marks, and
nothing is kerned across its ends. A single `.`, `,`, `:`, `/`, U+066B or U+066C between two of them
belongs to the run. That's the only rule, and not Unicode's whole algorithm. So a hyphen, a sign or
a bracket ends a run, brackets aren't mirrored, direction marks have no effect, and Hebrew or Arabic
inside a left-to-right word is drawn backward.

A glyph and its parts are filled together, by nonzero winding, so a part can cut a hole, whether or
not it's mirrored. Neighbors and attached marks never cut each other. A glyph is too large for that
if it borrows more than 10,000 parts and points, counting each use at any depth. So are the largest
glyphs of a sheet whose words and control strings would borrow more than 20 million in all. Their
parts are drawn over them, and cut no holes.

## Words that mix scripts

A word with letters of more than one script is mixed, such as `πεδίοpg`, or `сontrol` with a Cyrillic
с. It's passed over when samples are chosen, and isn't reported.

- Only letters count. Digits, marks and punctuation don't, even those that belong to a script. Nor
  do letters that Unicode gives to no one script, such as ʼ (U+02BC) and µ (U+00B5).
- Han, Hiragana, Katakana, Hangul and Bopomofo count as one script here, but keep their own sheets.
- A word that names its glyphs is never mixed.
- With `--fill`, a form is judged by its own letters, and an unmixed form comes before a mixed word.

There's one exception. If no unmixed word or form shows something, a mixed one is used, so that
it isn't listed as having no sample word when it has one. That word goes on the sheet of its own
script, even if it's alone there. To be rid of it, add an unmixed word that shows the same thing.

## Filling the gaps

With `--fill`, each word that doesn't name its glyphs has two more forms: with its first letter in
title case, and all in capitals. A form is only used if it shows something that none of your unmixed
words does as written, and is headed like `Ton (from ton)`. The mappings are Unicode's for no
particular language. So ß becomes SS, a Turkish i becomes I and not İ, the Dutch ijs becomes Ijs, and
Greek capitals keep their accents. Write such words out in your lists.

What still has no sample word stays listed and counted, and gets a control string, which the page
draws as it is and as it was:

    NO SAMPLE WORD
      comma (,): width changed
        /n/n/comma/n/n

Its core is the glyph, or the fewest glyphs that show the pair, the point or the kerning. A mark is
put on a glyph that it attaches to. Two control letters go on each side: H or n for Latin, Н or н
for Cyrillic, Η or η for Greek, and on the common sheet H, n or 0. On other sheets, or if the font
lacks the letter, the core is set twice. What no core can show, such as a removed glyph, has `no
control string`. NOTES.md says how the glyphs are chosen.

## What's proved

These rules are proved for the steps between reading the files and writing the sheets. With `--fill`,
"your words" includes their forms, unless it says "written". Three things that they rest on are only
tested, so a mistake in one could still give a wrong sheet:

- How a word is set: whether it names its glyphs, which glyphs spell it, which are marks, which way
  it runs, and which kerning and attachment points it uses. So a glyph can be listed as having no
  sample word because your word was spelled with other glyphs, or skipped.
- Finding the words that show a kerning pair, changed kerning, an attachment point, or a mark or a
  part inside a letter. "Was found to show" below depends on that.
- Handing the right fonts and words from each step to the next.

What's affected:

- A glyph that differs between two versions is affected. If its outline, parts, width, height or
  attachment points differ, so is every glyph that's built from it, however indirectly. A change of
  outline, parts or width also affects the whole of any spacing group that it reaches.
- A glyph of the font is affected if it joined or left a group, or is on either side of an edited
  kerning pair. The pair is a consequence too, and so is any attachment point of an affected glyph
  that moved, appeared or went. Where a borrowed point lies is only tested.
- Adding or removing a kerning pair of zero may not count as an edit, but every other change to a
  pair does. That a zero counts just when it overrides other kerning is only tested.
- Every missing part is among the font's problems, and no other part is called missing.
- A glyph only borrows a point such as `_top` if it has no outline and each of its parts has such a
  point. A part that was left out only passes for one if the glyph's character is a combining mark.
  That it does borrow the point then is only tested.

Which words are chosen:

- Each consequence is either a reason for a chosen word or is listed as having no sample word. It's
  only listed if no word was found to show it, and a glyph is never listed if one of your words is
  spelled with it.
- Each chosen word is one of your words, and is spelled with every glyph that it was chosen for. The
  exceptions may be inside another glyph: a mark, or a part with no character, no spacing group and
  no change of width.
- A word uses every kerning pair and attachment point that it was chosen for. For those that were
  removed, that it used to is only tested.
- A word that was chosen for the kerning before or after a glyph is kerned differently there than it
  was. If the old font can't set the word, those two glyphs are kerned differently than in that font.
- A word that doesn't name its glyphs has the script of its first letter that has one of its own,
  whatever comes before that.
- A script has at most one sheet, and each word there was found to show something that no other
  word on that sheet was. There may still be a smaller set of words.

Mixed words, forms and control strings:

- A word is taken for mixed just when it doesn't name its glyphs and has letters of two scripts, as
  described above. So a word whose letters are all of one script never is. Which characters are
  letters, and of which script, comes from the library's Unicode tables.
- A mixed word or form is only chosen if it was found to show something that no other word on any
  sheet was.
- A mixed word or form is never chosen if all that it shows is glyphs that unmixed words are spelled
  with. No form is chosen if all that it shows is glyphs that unmixed written words are spelled with,
  and for a mixed form, mixed written words count too. The same should hold for pairs, points,
  kerning and parts inside a letter, but that's only tested.
- Each form is made from a written word, and isn't itself in your lists. No word's form is left
  out, unless the word names its glyphs. The case mappings themselves are only tested.
- With `--fill`, each listed consequence has a control string or is said to have none. A string is
  spelled with its glyph, uses its pair or point (or did before that was removed), or is kerned
  differently beside its glyph. That's checked on every string before it's given. That a string is
  found whenever a core exists is only tested.

When a proof is made:

- If a glyph, its groups or a kerning pair was edited since the baseline, comparing the two makes a
  proof or fails with an error. If the font reads the same as the baseline, it makes none.
- The font that was proofed becomes the baseline, which is saved before the proof gets its numbered
  folder.
- After reading the font, the watcher looks for new writes, and only uses what it read if it finds
  none. That it sees every write is only tested.

## What's only tested

- That the same shapes read the same, however an editor writes them, that no change is lost in
  reading, and that the baseline comes back from the disk as it was saved.
- That no glyph is affected needlessly, and that the cause given for each is true. These are
  compared with a slow model, on generated edits of glyphs, groups and kerning.
- Finding the glyphs whose kerning changed with their group, which is also compared with a slow model.
- That a word takes the fewest glyphs of any equivalent spelling. That's tried on every character
  that Unicode takes apart, and compared with a slow model on generated fonts and words.
- Splitting the lists into words, adding their forms after them, and which one wins a tie.
- That a control string has the shortest and preferred core and the right control letters. That's
  compared with a slow model, which tries every core as a word on generated fonts and edits.
- Which script a word has if it names its glyphs or has no letter of a script, and that a word goes
  on its script's sheet.
- That the text and the page each have all of the plan's words, reasons, listed glyphs and control
  strings, and all the problems, and how the words are drawn, with their holes and their directions.
  The pages haven't been tried in a browser.
- Finding circles, reporting them with missing parts and damaged files, and going on without them.
- Reporting an old format.
- Waiting out a save, whether the editor writes in place, or removes or replaces the folder, and
  whether inotify reports all, some or none of it. Where it doesn't, a write is noticed by the
  file's size, time or inode.
- Which files are part of a save, and that no other starts a comparison or delays one.
- That the font, the lists and the proofs keep their places when the working folder is replaced.
- That a kill, a power cut, a failing disk or a second run leaves each change with one whole proof,
  and that a run which finishes an earlier one's proof says so.
- That a font or a word list is left alone even if it's inside `--out`.
- Size: a font of 65,535 glyphs with 500,000 words gets a complete proof. That has taken from two to
  nine seconds, by the machine and by how much was edited, but no test sets a limit on the time.
  With every part edited, its page is about 200 MB.
- Size with `--fill`: at those sizes, with a string for nearly every glyph, a run has taken from
  five to seven seconds, and made up to 350 MB of sheets. With 160 scripts, and 160,000 pairs whose
  groups were all renamed or emptied, it took 45 seconds and 1 GB of memory.
- Size with mixed words: 65,535 edited glyphs and 500,000 words, nearly all mixed, took five seconds
  with `--fill`.
- Size with letters typed in pieces: at those sizes, with every letter of every word in pieces that
  have to be searched, a run took seven seconds.

## What's checked as it runs

The limits in package.stet let it write only inside `--out`. The compiler also checks that only
src/archive.stet has code that changes files.
