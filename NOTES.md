# Notes

## Open questions about the spec

- **Is a word list part of a save?** A write to "a file that the program reads" counts, and the lists
  are read too. It's taken to mean files in the font, so a list counts only if it's kept there.

## Rules that must always hold

1. A change to a glyph reaches every glyph that's built from it, however indirectly, and the
   glyphs that share a spacing group with any that changed shape.
2. Every affected glyph, and every other consequence, appears in the proof or is listed as having no
   sample word, and it's listed only if none of my words shows it, nor with `--fill` their forms.
3. Every word in a proof, whether written or a form, is there for a reason: it shows something that
   no other word there does.
4. Saving the same shapes again makes no proof.
5. Circular borrowing, missing parts and damaged files are reported, and unrelated glyphs still get
   their proof.
6. No change goes without its proof, even if the watcher was off or was killed, and a proof is never
   half written or overwritten.
7. My font and my word lists are never written to.
8. A running watcher makes a proof of each real change, however I named the font.
9. A word that's given for the kerning before or after a glyph is kerned differently there now.
10. A control string shows the consequence that it's given for, just as it would if it were one of
    my words.
11. A word whose letters are all of one script is never taken for a mixed one.
12. Equivalent spellings of a word take the same number of glyphs, or are all skipped.
13. A missing part never turns a letter into a mark.
14. A file that's no part of a save never holds up a proof.

## Other rules

- The font is the default layer of a UFO 3 font. A UFO 1 or 2 font is read the same way, so its
  groups with plain names are ignored, and its format is the first of its problems. A change of only
  the version makes no proof.
- A change travels one step through spacing groups. A glyph whose outline or width changed, even
  through a part, affects the others in its groups, and the trail ends there.
- An edit of kerning or of a group is a real change, though the shapes are the same.
- The same shape may differ in the order of its contours, parts and attachment points, in where a
  closed contour starts, and in numbers that round to the same thousandth of a unit. Halves round
  away from zero, so an editor that turns 10.0625 into 10.062 makes a proof, once. A reversed
  contour, or a part that's turned into an outline, is a change.
- Other layers, guidelines, notes, features, font info and groups that aren't for kerning are
  ignored. So is adding or removing a kerning pair of zero, unless it overrides a group's kerning.
- A change of only a glyph's characters affects only that glyph. A renamed glyph is one removed and
  one added, and a removed glyph is listed as having no sample word.
- An edited kerning pair affects the glyphs on both of its sides, and needs a word that it applies
  to now, or if it was removed, one that it applied to. An edited group affects the glyphs that
  joined or left it.
- If such a glyph now has another amount of kerning against some neighbor on that group's side, the
  kerning before or after it is one more consequence. Both glyphs must be in both versions, and no
  kerning counts as 0. It needs a word that sets the two against each other, and that did so in the
  old version too, unless that version can't set the word at all. So a word with a new glyph may be
  the sample.
- A glyph borrows the attachment points of its parts unless it has its own. If several offer the same
  one, it takes the farthest from the baseline, or for a mark's own `_top` the nearest. A point that
  changed needs a word with a combining mark attached there.
- Only a glyph that's made wholly of marks borrows a point such as `_top`. A part that's missing, or
  left out for a circle, counts as plain, unless the glyph's own character is a combining mark. That
  means a nonspacing or an enclosing one, and not a vowel sign that takes up room.
- A combining mark counts as shown inside a glyph that borrows it. So does any other glyph with no
  character, unless its width changed or it's now in a spacing group. A letter has to appear itself.
- Without `--fill`, words are used as written, with no change of case. A word or a form that the font
  can't spell is skipped. Ties go to the earlier word in the lists.
- With `--fill`, a word that doesn't name its glyphs has two forms. One has its first letter in
  title case and the rest as written, so `«ton»` gives `«Ton»`, and the other is all in capitals. A
  form may be chosen only if it shows something that no unmixed written word of any script does, and
  then counts for all that it shows. Ties go to written words, then to the earlier word's form, then
  to title case.
- A mixed word or form is passed over, unless it shows something that no unmixed word or form of any
  script does. An unmixed word with a broken glyph still comes first. A mixed form also has to show
  something that no written word does, mixed or not.
- If only a mixed word shows something, rule 2 wins: the word is used as a last resort, even if it's
  alone on its sheet.
- The mixed words that are needed are chosen for those things alone, and once for the whole proof, so
  each shows something that no other word on any sheet does. It then counts for all that it shows,
  and a word or a form on its sheet that it makes needless is left out.
- With `--fill`, what has no sample word is still listed and counted, and gets a control string, or
  `no control string` if no core can show it. A string runs the way that it would as a word,
  whatever its sheet.
- A glyph's core is itself, with a partner if its reason is a changed pair and two glyphs can show
  that pair. Any other core is the fewest glyphs that show it as a word. Kerning that the end of a
  run would hide takes one more glyph, before or after the two, as in `/T/beh/one`, though Arabic is
  drawn backward there.
- A mark in a core comes after a glyph that it attaches to now, if the font has one, by the shortest
  stack that starts on a letter. For a removed point, the last mark goes where it used to attach.
- Among cores of one length, the first glyph is settled first: those that would be listed on the
  same sheet come first, and then it goes by name, in code point order.
- Two control letters go on each side of a core: H or n, Н or н, or Η or η, by the sheet and by
  whether the nearest glyph other than a mark is a capital. The common sheet has H, n, or 0 beside a
  decimal digit. On other sheets, or if the font lacks a letter that's needed, it's the core twice.
- A control letter that's new in the save that removed a pair or a point counts as lacking for that
  string, since the old font couldn't set it.
- For control letters, a glyph goes by its lowest character, or with none by the glyph that its name
  begins with. Title-case letters, and signs such as Ⅷ that Unicode calls uppercase, count as
  capitals.
- A glyph with a slash in its name can't be named in a word, so it's in no control string.
- A letter is set in as few glyphs as the font allows, counting every canonically equivalent
  spelling, even one that NFC never gives. A tie goes to the spelling as typed, and then to one that
  NFC's compositions give. The sheet prints the word as it was typed.
- An invisible character that the font lacks, such as a soft hyphen, is left out, and doesn't keep a
  letter from joining its mark.
- Any of Unicode's spaces separates words, except that a no-break space is part of its word.
- Each script shows all that its words can, so a comma may be on several sheets. What has no script
  and no word is listed on the sheet `common`.
- In a right-to-left word, a glyph with several characters runs as the lowest of them does, and one
  with none as the glyph that its name begins with, so `one.tf` is a digit.
- A glyph on a circle, or with a missing part, is drawn without that part. Words that have it are
  still used, but lose ties.
- A file that can't be read is reported, and its last good version stands in for it. Without
  glyphs/contents.plist nothing is compared, and the watcher waits for it.
- A link at the top of the font is part of a save if its name is, and then so is what it leads to.
  The target of a link further down only counts if the font is read through it.
- A save with newly unreadable files, or that has lost all its groups or kerning, may be unfinished,
  so it's given ten times `--settle` before it's believed.
- The watcher prints a problem when it appears, and not at each save.
- Writes that inotify doesn't report, as on a shared disk, are looked for every two seconds. So
  are writes through a hard link whose own name is no part of a save. One that keeps a file's size,
  time and inode isn't noticed until the next save or start.
- The word lists are read again for each proof. One that can't be read is reported, and the proof is
  made from the rest. A pipe or a device can't be read again, so it's refused without `--once`.
- The font, the lists and `--out` keep the full paths that they had at the start, even if the working
  folder is replaced. A link in one is followed to wherever it leads now, unless a `..` comes after
  it. A watcher refuses a path in /proc or /dev/fd, or one whose full path can't be found, and
  `--once` uses it as it's given. /dev/stdin, or a link of your own into /proc, stays with what was
  opened.
- A link inside the font, or inside a folder of lists, can't lead out of that folder.
- One run at a time may use a folder of proofs, which can't be inside the font. If a proof can't be
  written, the program exits with 2, and the next run makes it. A watcher whose folder was removed
  makes it again at its next proof, or exits with 2 if another run is using it by then.
- A proof is announced just after it's given its name. A run that's killed or fails between the two
  leaves a whole proof that no run announces.
- Folders there that are named `.draft-N` are unfinished proofs, which a run clears away. A font or
  a word list inside one is refused.
