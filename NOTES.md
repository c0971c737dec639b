# Notes

## Open questions about the spec

- **Which font format?** The spec names none. A folder with a file for each glyph, which the editor
  rewrites whole, describes UFO, so this reads the default layer of a UFO 3 font.
- **How far does a change travel through spacing groups?** One step. A glyph whose outline or width
  changed, even through a part, affects the others in its kerning groups. Those haven't changed
  shape, so the trail ends there. Going on would reach nearly the whole font from any edit.
- **Is an edit of kerning or of a group a real change,** though the shapes are the same? It's taken
  to be one, since it changes how words look. Only a save that changes nothing makes no proof.

## Rules that must always hold

1. A change to a glyph reaches every glyph that's built from it, however indirectly, and the
   glyphs that share a spacing group with any that changed shape.
2. Every affected glyph appears in the proof or is listed as having no sample word, and it's listed
   only if none of my words shows it.
3. Every word in a proof is there for a reason: it shows something that no other word there does.
4. Saving the same shapes again makes no proof.
5. Circular borrowing, missing parts and damaged files are reported, and unrelated glyphs still get
   their proof.
6. No change goes without its proof, even if the watcher was off or was killed, and a proof is never
   half written or overwritten.
7. My font and my word lists are never written to.
