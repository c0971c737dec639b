// Knows which of a font's files are part of a save.
//
// A file counts for its name, if it's a property list or the features at the top, or is in the
// images or a layer. It also counts if the program reads it, whatever it's called. Every name here
// is a path from the top of the font.
import file_details
import io
import ./place { Place }
import ./ufo
import ./word_lists

fn is_saved_file(name: Str) -> Bool { name.ends_with(".plist") or name == "features.fea" }

fn is_saved_folder(name: Str) -> Bool { name == "images" or name.starts_with("glyphs") }

fn has_saved_name(name: Str, is_folder: Bool) -> Bool {
  (first, below) = name.cut('/')
  (below is none and is_saved_file(first))
    or ((is_folder or below is not none) and is_saved_folder(first))
}

// The sizes, times and inodes of all that's part of a save.
pub type Listing {
  top: (Int, Int)?,  // the device and inode of the font's folder, whose time doesn't count
  files: List<(Text, io.Stat?)> = [],
  // The names that were looked up through any links, so that their targets are part of a save too.
  // Those that were found by walking a folder weren't.
  names_to_resolve: List<Text> = [],
}

// What can't be listed is left out. Reading the font reports why.
pub fn Listing.of(folder: Path, lists: [Place]) -> Listing {
  top = io.stat(folder) catch _ { none }
  var made = Listing { top: top.map(stat => (stat.device, stat.inode)) }

  // The name alone says what to look for. No other file is even looked up, since one that hangs or
  // fails would spoil the listing.
  for name in io.list_names(folder) catch _ { List<Text>() } {
    if is_saved_file(name) and not is_unread_link_out(folder, name) { made.add_file(folder, name) }
    if is_saved_folder(name) and not is_unread_link_out(folder, name) {
      made.add_folder(folder, name)
    }
  }

  // The rest count because the program reads them.
  for name in made.linked_layer_files(folder) + lists_within(folder, lists) {
    made.add_file(folder, name)
  }

  made
}

// Returns the files that the font is read from, other than the plain ones that are listed already.
// Finding them takes reading the list of glyphs, so that's only done if the layer has a link.
fn Listing.linked_layer_files(self, folder: Path) -> List<Text> {
  has_link = @files.any(((name, stat)) => stat?.kind == :link and name.starts_with("glyphs/"))
  if not has_link { return [] }

  plain = Set.of(@files.filter(((_, stat)) => stat?.kind == :file).map(file => copy file.0))
  var names = ufo.layer_files(folder)
  names.retain(name => not plain.has(name))
  names
}

fn lists_within(folder: Path, lists: [Place]) -> List<Text> {
  lists.flat_map(list => word_lists.files_within(list, folder) catch _ { List<Text>() })
}

// Fonts often share their features or images, and the runtime would complain of following the link.
fn is_unread_link_out(folder: Path, name: Str) -> Bool {
  if name == "glyphs" or name.ends_with(".plist") { return false }

  {
    target = file_details.link_target("{folder}/{name}")
    target.starts_with("../")
      or (target.starts_with("/") and not target.starts_with("{io.real_path(folder)}/"))
  } catch _ {
    false
  }
}

// If it's really a folder, its time would tell of the files in it, which don't count.
fn Listing.add_file(edit self, folder: Path, name: Str) {
  stat = stat_of(folder, name)
  @files.push((name, if stat?.kind == :folder { none } else { stat }))
  @names_to_resolve.push(name)
}

fn Listing.add_folder(edit self, folder: Path, name: Str) {
  stat = stat_of(folder, name)
  if stat?.kind != :folder { return }

  @files.push((name, stat))
  @names_to_resolve.push(name)
  for entry in io.walk("{folder}/{name}", _ => true, (_, _) => {}) catch _ { return } {
    @files.push(("{name}/{entry.name}", entry.stat))
  }
}

fn stat_of(folder: Path, name: Str) -> io.Stat? {
  io.stat(try folder.inside(name)) catch _ { none }
}

// Tells by its name whether a file is part of a save, even if it wasn't there to be listed.
pub type Scope {
  // The parts of a save whose names don't say so, such as a file that a glyph links to.
  saved_elsewhere: Set<Text> = Set(),
  folders_on_the_way: Set<Text> = Set(),  // to those, which have to be watched to see them
}

pub fn Scope.of(known: Listing, folder: Path) -> Scope {
  var made = Scope {}
  for name in known.names_to_resolve {
    made.add(name)
    made.add(file_details.resolve_inside_text(folder, name, :follow) catch _ { continue })
  }

  made
}

fn Scope.add(edit self, name: Str) {
  if has_saved_name(name, is_folder: false) { return }
  @saved_elsewhere.add(name)
  @folders_on_the_way.extend(folders_above(name))
}

fn folders_above(name: Str) -> List<Text> {
  steps = name.split('/').list()
  List.filled_by(steps.size - 1, at => steps[..at + 1].join("/"))
}

pub fn Scope.includes(self, name: Str, is_folder: Bool) -> Bool {
  has_saved_name(name, is_folder)
    or @saved_elsewhere.has(name)
    or folders_above(name).any(above => @saved_elsewhere.has(above))
}

// Whether it's part of a save, or is a folder on the way to something that is.
pub fn Scope.needs_watching(self, name: Str, is_folder: Bool) -> Bool {
  @includes(name, is_folder) or @folders_on_the_way.has(name)
}
