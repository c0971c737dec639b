# Notes

## Rules that must always hold

1. A change to a glyph reaches every glyph that's built from it, however indirectly, and the
   glyphs that share a spacing group with any that changed shape.
2. Every affected glyph, and every other consequence, appears in the proof or is listed as having no
   sample word, and it's listed only if none of my words shows it, nor with `--fill` their forms.
3. Every word in a proof, whether written or a form, is there for a reason: it shows something that
   no other word there does.
4. Saving the same shapes again makes no proof.
5. Circular borrowing, missing parts and damaged files are reported, and unrelated glyphs still get
   their proof.
6. No change goes without its proof, even if the watcher was off or was killed, and a proof is never
   half written or overwritten.
7. My font and my word lists are never written to.
8. A running watcher makes a proof of each real change, however I named the font.
9. A word that's given for the kerning before or after a glyph is kerned differently there now.
10. A control string shows the consequence that it's given for, just as it would if it were one of
    my words.
11. A word whose letters are all of one script is never taken for a mixed one.
12. Equivalent spellings of a word take the same number of glyphs, or are all skipped.
13. A missing part never turns a letter into a mark.
14. A file that's no part of a save never holds up a proof.

## Other rules

### Real changes

- The font is the default layer. Other layers, guidelines, notes, features, font info, the format's
  version and groups that aren't for kerning are ignored.
- The same shape may differ in the order of its contours, parts and attachment points, and in where
  a closed contour starts. A reversed contour, or a part that's turned into an outline, is a change.
- Lengths are compared to the nearest thousandth of a unit, and a part's scales to the nearest
  millionth. A number that's halfway may go either way, so a width of 512.0015 that's saved again as
  512.002 makes a proof, once.
- An edit of kerning or of a group is a real change, except for adding or removing a pair of zero
  that overrides no group's kerning.

### What a change affects

- A change travels one step through spacing groups. A glyph whose outline or width changed, even
  through a part, affects the others in its groups, and the trail ends there.
- A change of only a glyph's characters affects only that glyph. A renamed glyph is one removed and
  one added, and a removed glyph is listed as having no sample word.
- An edited kerning pair affects the glyphs on both of its sides, and an edited group those that
  joined or left it.
- If a glyph that joined or left now has another amount of kerning against some neighbor on that
  group's side, the kerning before or after it is one more consequence. Both glyphs must be in both
  versions, and no kerning counts as 0.
- A glyph borrows the attachment points of its parts unless it has its own. If several offer the same
  one, it takes the farthest from the baseline, or for a mark's own `_top` the nearest.
- Only a glyph that's made wholly of marks borrows a point such as `_top`. A part that's missing, or
  left out for a circle, counts as plain, unless the glyph's own character is a combining mark. That
  means a nonspacing or an enclosing one, and not a vowel sign that takes up room.

### What a word shows

- A letter has to appear itself. A combining mark counts as shown inside a glyph that borrows it. So
  does any other glyph with no character, unless its width changed or it's now in a spacing group.
- A pair needs a word that it applies to, and a point needs one with a combining mark attached
  there. If either was removed, it needs a word that used to use it.
- The kerning beside a glyph needs a word that sets it against such a neighbor, and that did so in
  the old version too, unless that version can't set the word at all.

### Setting and drawing a word

- A letter is set in as few glyphs as the font allows, counting every canonically equivalent
  spelling, even one that NFC never gives. A tie goes to the spelling as typed, and then to one that
  NFC's compositions give. The sheet prints the word as it was typed.
- An invisible character that the font lacks, such as a soft hyphen, is left out, and doesn't keep a
  letter from joining its mark. A word or a form that lacks any other glyph is skipped.
- A word's script decides its sheet and its direction, and is that of its first letter that has a
  script of its own, so `۱۰km` is Latin. With no such letter, it goes by its first character that has
  a script, so `۱۰` is Arabic. A word that names its glyphs goes by the first of them that has a
  script, even if that's a digit or a mark. A control string runs as it would as such a word,
  whatever its sheet.
- A word runs from right to left if its script does. Within it, a run of left-to-right letters and
  decimal digits (other than N'Ko's and Adlam's) is drawn from left to right, with its marks, and
  nothing is kerned across its ends. A single `.`, `,`, `:`, `/`, U+066B or U+066C between two of them
  belongs to the run, and anything else, such as a hyphen, a sign or a bracket, ends it.
- For runs and for control letters, a glyph goes by its lowest character, or with none by the glyph
  that its name begins with, so `one.tf` is a digit.
- A glyph and its parts are filled together, by nonzero winding, so a part can cut a hole, whether or
  not it's mirrored. Neighbors and attached marks never cut each other.
- A glyph on a circle, or with a missing part, is drawn without that part.

### Choosing words

- Each script shows all that its words can, so a comma may be on several sheets. What has no script
  and no word is listed on the sheet `common`.
- With `--fill`, a word that doesn't name its glyphs has two forms. One has its first letter in
  title case and the rest as written, so `«ton»` gives `«Ton»`, and the other is all in capitals.
- Only letters make a word mixed, and a form is judged by its own. Digits, marks and punctuation
  don't count, nor do letters of no one script, such as ʼ (U+02BC) and µ (U+00B5). Han, Hiragana,
  Katakana, Hangul and Bopomofo count as one script here, but keep their own sheets. A word that
  names its glyphs is never mixed.
- There are four ranks: unmixed written words, unmixed forms, mixed written words and mixed forms. A
  word may be chosen only if it shows something that no word of an earlier rank does, in any script.
  It then counts for all that it shows, and a word on its sheet that it makes needless is left out.
- Mixed words and forms are chosen once for the whole proof, and just for what no unmixed one shows,
  so each shows something that no other word on any sheet does. One that's passed over isn't
  reported.
- A tie goes to an unmixed word, then to one with no missing or circular part, then to a written
  word, then to the earlier word in the lists or its form, and then to title case.

### Control strings

- A glyph's core is itself, with a partner if its reason is a changed pair and two glyphs can show
  that pair. Any other core is the fewest glyphs that show it as a word. Kerning that the end of a
  run would hide takes one more glyph, before or after the two, as in `/T/beh/one`, though Arabic is
  drawn backward there.
- A mark in a core comes after a glyph that it attaches to now, if the font has one, by the shortest
  stack that starts on a letter. For a removed point, the last mark goes where it used to attach.
- Among cores of one length, the first glyph is settled first: those that would be listed on the
  same sheet come first, and then it goes by name, in code point order.
- Two control letters go on each side of a core: H or n for Latin, Н or н for Cyrillic, Η or η for
  Greek, and on the common sheet H, n, or 0 beside a decimal digit. The capital is used if the
  nearest glyph other than a mark is one, which includes title-case letters and signs such as Ⅷ that
  Unicode calls uppercase. The core is set twice instead on other sheets, if the font lacks a letter
  that's needed, or if that letter is new in the save that removed the string's pair or point.
- A glyph with a slash in its name can't be named in a word, so it's in no control string.

### Saves

- The files of a save are those in the font that the program reads, however they're reached; any
  `.plist` or features.fea at the top; and anything in `images`, or in a top-level folder whose name
  begins with `glyphs`. So a word list is part of a save only if it's kept inside the font. Writing,
  creating, removing or replacing one of them starts or delays a comparison, as does creating,
  removing or replacing the font's folder, and nothing else does.
- A link at the top of the font is part of a save if its name is, and then so is what it leads to.
  The target of a link further down only counts if the font is read through it.
- A save with newly unreadable files, or that has lost all its groups or kerning, may be unfinished,
  so it's given ten times `--settle` before it's believed.
- Writes that inotify doesn't report, as on a shared disk, are looked for every two seconds. So
  are writes through a hard link whose own name is no part of a save.

### Files and problems

- A file of the font that can't be read is reported, and its last good version stands in for it.
  Without glyphs/contents.plist nothing is compared, and the watcher waits for it.
- An old format is the first of a font's problems. It's no problem if metainfo.plist is missing or
  can't be read.
- The watcher prints a problem when it appears, and not at each save.
- The word lists are read again for each proof. One that can't be read is reported, and the proof is
  made from the rest. A pipe or a device can't be read again, so it's refused without `--once`.
- Any of Unicode's spaces separates words, except that a no-break space is part of its word.
- The font, the lists and `--out` keep the full paths that they had at the start, even if the working
  folder is replaced, so the font may be given as `.`. A link in one is followed to wherever it leads
  now, unless a `..` comes after it. A watcher refuses a path in /proc or /dev/fd, or one whose full
  path can't be found, and `--once` uses it as it's given. /dev/stdin, or a link of your own into
  /proc, stays with what was opened.
- One run at a time may use a folder of proofs, which can't be inside the font. If a proof can't be
  written, the program exits with 2, and the next run makes it. A watcher whose folder was removed
  makes it again at its next proof, or exits with 2 if another run is using it by then.
- A proof is announced just after it's given its name. If a run was killed with a proof all but done,
  the next one first prints `finished proofs/0001, which an earlier run left`. A run that's killed or
  fails between naming and announcing leaves a whole proof that no run announces.
- Folders in `--out` that are named `.draft-N` are unfinished proofs, which a run clears away. A font
  or a word list inside one is refused.
