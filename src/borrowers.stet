// Follows borrowed parts outward from the glyphs that were edited.
import ./font { Font }
import ./glyph { Part }

// How a glyph was reached: it borrows `through`, and is `steps` parts away from `origin`. A glyph
// that the search began with is its own origin, at no steps.
pub data Trail { through: Text, origin: Text, steps: Size }

pub spec fn is_built_from(typeface: Font, name: Str, base: Str) -> Bool {
  typeface.glyphs.get(name) is some(drawn) and any part in drawn.parts { part.base == base }
}

// Each glyph of the chain borrows the one before it.
pub spec fn is_chain(typeface: Font, chain: [Text]) -> Bool {
  chain.size > 0 and every at in 1..chain.size { is_built_from(typeface, chain[at], chain[at - 1]) }
}

spec fn is_closed(typeface: Font, reached: Map<Text, Trail>) -> Bool {
  every name: Text, base: Text {
    if reached.has(base) and is_built_from(typeface, name, base) { reached.has(name) }
  }
}

proof fn follow_chain(typeface: Font, reached: Map<Text, Trail>, chain: [Text], at: Int) {
  claim if is_closed(typeface, reached)
      and is_chain(typeface, chain)
      and reached.has(chain[0])
      and 0 <= at < chain.size {
    reached.has(chain[at])
  }

  if at > 0 { follow_chain(typeface, reached, chain, at - 1) }
}

// Returns `starts` and every glyph that's built from one of them, nearest first. A start needn't be
// in the font, and circles do no harm.
pub fn spread(typeface: Font, starts: [Text]) -> Map<Text, Trail> {
  // Nothing is missed.
  claim every chain: List<Text> {
    if is_chain(typeface, chain) and starts.has(chain[0]) { result.has(chain[chain.size - 1]) }
  } by {
    follow_chain(typeface, result, chain, chain.size - 1)
  }

  // Nothing else is included, since each trail leads back to a start.
  claim every name, trail in result { leads_back(typeface, starts, result, name, trail) }
  claim if starts.is_empty() { result.is_empty() }

  users = users_by_base(typeface)
  var reached = Map<Text, Trail>(), queue = List<Text>()
  for at, start in starts {
    invariant queue == starts[..at]
    invariant every name: Text { reached.has(name) == queue.has(name) }
    invariant every name, trail in reached { trail.steps == 0 and trail.origin == name }

    reached[start] = Trail { through: start, origin: start, steps: 0 }
    queue.push(start)
  }

  var done = 0
  while done < queue.size {
    invariant if starts.is_empty() { reached.is_empty() }
    invariant every start in starts { reached.has(start) }
    invariant every name: Text { reached.has(name) == queue.has(name) }
    invariant every name, trail in reached { leads_back(typeface, starts, reached, name, trail) }
    invariant every at in 0..done {
      every name: Text {
        if is_built_from(typeface, name, queue[at]) { reached.has(name) }
      }
    }

    base = copy queue[done]
    next = Trail { through: base, origin: reached[base].origin, steps: reached[base].steps + 1 }
    if users.get(base) is some(names) { add_new(names, next, edit reached, edit queue) }
    done += 1
  }

  prove is_closed(typeface, reached)
  reached
}

// Gives this trail to each of the names that has none yet, and queues those.
fn add_new(names: [Text], trail: Trail, edit reached: Map<Text, Trail>, edit queue: List<Text>) {
  claim every name: Text {
    reached.has(name) == ((old reached).has(name) or names.has(name))
  }

  claim every name, held in reached { held == ((old reached).get(name) else trail) }
  claim queue.starts_with(old queue)
  claim every name: Text {
    queue.has(name)
      == ((old queue).has(name) or (reached.has(name) and not (old reached).has(name)))
  }

  for name in names {
    if reached.has(name) { continue }
    reached[name] = trail
    queue.push(name)
  }
}

spec fn leads_back(
  typeface: Font,
  starts: [Text],
  reached: Map<Text, Trail>,
  name: Str,
  trail: Trail,
) -> Bool {
  if trail.steps == 0 { return starts.has(name) and trail.origin == name }

  is_built_from(typeface, name, trail.through)
    and reached.get(trail.through) is some(nearer)
    and nearer.steps == trail.steps - 1
    and nearer.origin == trail.origin
}

spec fn lists(users: Map<Text, List<Text>>, base: Str, name: Str) -> Bool {
  users.get(base) is some(names) and names.has(name)
}

fn users_by_base(typeface: Font) -> Map<Text, List<Text>> {
  claim every name: Text, base: Text {
    lists(result, base, name) == is_built_from(typeface, name, base)
  }

  var users = Map<Text, List<Text>>()
  for user, drawn in typeface.glyphs {
    invariant every name: Text, base: Text {
      lists(users, base, name) == (is_built_from(typeface, name, base) and not _rest.has(name))
    }

    add_user(edit users, user, drawn.parts)
  }

  users
}

fn add_user(edit users: Map<Text, List<Text>>, user: Str, parts: [Part]) {
  claim every name: Text, base: Text {
    lists(users, base, name)
      == (lists(old users, base, name)
        or (name == user and any part in parts { part.base == base }))
  }

  for part in parts { users.get_or_insert(part.base, []).push(user) }
}
