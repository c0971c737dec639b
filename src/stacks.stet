// Finds the cores that have marks: those of a mark itself, and of an attachment point.
//
// Glyphs that have the same points would all do as well, so only the preferred one is tried.
import unicode { Script }
import ./stock { Core, Stock }
import ./typesetter { Typesetter }

// All that decides how a glyph attaches.
data Fitting { is_mark: Bool, points: List<Text>, current_points: List<Text> }

// The choices of one sheet. A stack is a letter and then any marks, each on the glyph before it.
pub type Stacks {
  stock: read Stock,
  now: read Typesetter,                    // the version that says what a mark goes on
  setter: read Typesetter,                 // the version that has the points to show
  any_letter: Core = [],                   // what goes before a mark that has nothing to attach to
  leads: Map<Fitting, Core> = Map(),       // what goes before any other
  holders: Map<Text, List<Core>> = Map(),  // the stacks that end in each point, best first
  marks: Map<Text, List<Text>> = Map(),    // the marks that go on each point, best first
}

// `setter` is the old version's for points that were removed, which are shown by glyphs that used
// them.
pub fn Stacks.new(stock: Stock, now: Typesetter, setter: Typesetter, script: Script) -> Stacks {
  var made = Stacks { stock, now, setter }, preferred = Map<Fitting, Text>()
  for name in stock.in_order(script) {
    if setter.version.font.glyphs.has(name) {
      _ = preferred.get_or_insert(made.fitting(name), name)
    }
  }

  for stack in made.build(preferred.values(), script) {
    top = stack[stack.size - 1]
    for point in points_of(setter, top) { made.holders.get_or_insert(point, []).push(stack) }
  }

  made.marks = marks_by_point(setter, preferred.values().filter(name => setter.is_mark(name)))
  made
}

fn Stacks.fitting(self, name: Str) -> Fitting {
  Fitting {
    is_mark: @setter.is_mark(name),
    points: points_of(@setter, name),
    current_points: points_of(@now, name),
  }
}

fn points_of(setter: Typesetter, name: Str) -> List<Text> {
  setter.version.assembly.glyphs[name].anchors.keys()
}

fn marks_by_point(setter: Typesetter, marks: [Text]) -> Map<Text, List<Text>> {
  var found = Map<Text, List<Text>>()
  for mark in marks {
    for own in points_of(setter, mark) {
      found.get_or_insert(own.strip_prefix("_") else continue, []).push(mark)
    }
  }

  found
}

// Returns a stack that ends in each of the glyphs, best first. It goes up a mark at a time, so each
// mark is put on the best stack that it attaches to now.
fn Stacks.build(edit self, names: [Text], script: Script) -> List<Core> {
  marks = names.filter(name => @setter.is_mark(name))
  var level: List<Core> = names.filter(name => not @setter.is_mark(name)).map(name => [copy name])
  @any_letter = level.first() else return []

  offered = Set.of(names.flat_map(name => points_of(@now, name)))
  var waiting = marks_by_point(@now, marks), stacks = List<Core>()
  var next = marks
    .filter(mark => not marks_by_point(@now, [mark]).any((point, _) => offered.has(point)))
    .map(mark => @stack_to(mark))
  while not level.is_empty() {
    for stack in level {
      for point in points_of(@now, stack[stack.size - 1]) {
        for mark in waiting.swap_remove(point) else [] {
          if @leads.has(@fitting(mark)) { continue }
          @leads[@fitting(mark)] = stack
          next.push(stack + [mark])
        }
      }
    }

    stacks.append(level)
    level = replace(edit next, []).sorted_by(stack => @stock.rank_core(stack, script))
  }

  // The rest are marks that only attach to each other.
  reached = Set.of(stacks.map(stack => copy stack[stack.size - 1]))
  stacks + marks.filter(mark => not reached.has(mark)).map(mark => @stack_to(mark))
}

// Returns the glyph, after what it attaches to if it's a mark.
pub fn Stacks.core_of(self, name: Str) -> Core {
  if not @setter.is_mark(name) { return [name] }
  (@leads.get(@fitting(name)) else []) + [name]
}

// A mark that attaches to nothing is its own core, but it takes a letter before it to hold another.
fn Stacks.stack_to(self, name: Str) -> Core {
  core = @core_of(name)
  if @setter.is_mark(core[0]) { @any_letter + core } else { core }
}

// Returns the best cores in which the point holds a mark, and in which it's a mark's own. A mark
// with several points uses the first that fits, so not every glyph that has the point will do.
pub fn Stacks.cores_of_point(self, name: Str, point: Str) -> List<Core> {
  var cores = List<Core>()
  if @marks.get(point)?.first_where(mark => @setter.point_for(name, mark) == point) is some(mark) {
    cores.push(@stack_to(name) + [mark])
  }

  if @setter.is_mark(name) and point.strip_prefix("_") is some(target) {
    stack = @holders.get(target)
      ?.first_where(stack => { @setter.point_for(stack[stack.size - 1], name) == target })

    if stack is some(found) { cores.push(found + [name]) }
  }

  cores
}
