import ./fixtures { anchor, built, drawn, plan_of, report_of, sample_font, sections_of_text }
import ./font { Font, Pair, Side }

fn sheets_for(words: Str, change: fn(edit Font)) -> List<Text> {
  var edited = sample_font()
  change(edit edited)
  sheets_between(sample_font(), edited, words)
}

fn sheets_between(
  recorded: Font,
  edited: Font,
  words: Str,
  fills_gaps: Bool = false,
) -> List<Text> {
  plan = plan_of(recorded, edited, words, fills_gaps)
  plan.sheets.map(sheet => report_of(plan).text(sheet))
}

test "each word says why it was chosen" {
  texts = sheets_for("toe coe cód дом το", (edit f) => f.glyphs["o"].contours[0][0].x += 1)
  expect texts[1] == """
    Proof 7: Greek
    1 word for 1 consequence, and 1 with no sample word

    το
      omicron (ο): borrows o (outline changed)

    NO SAMPLE WORD
      omicrontonos (ό): borrows omicron, which is built from o (outline changed)

    """
  expect texts[2] == """
    Proof 7: Latin
    2 words for 4 consequences, and 0 with no sample word

    coe
      o: outline changed
      c: spaced like o in public.kern2.round
      e: spaced like o in public.kern2.round

    cód
      oacute (ó): borrows o (outline changed)

    """
}

test "attachment points, groups, kerning and problems are explained" {
  texts = sheets_for("Tq\u{301}", (edit f) => {
    f.glyphs["q"].anchors = [anchor("top", 300, 500)]
    f.kerning[Pair { first: "T", second: "q" }] = -12_500
    f.groups["public.kern2.round"] = ["d", "e", "o"]
    f.glyphs["loop"] = built("", "loop")
  })

  expect texts[0].starts_with("Proof 7: Shared by all scripts\n")
    and texts[0].contains("loop: added")
  expect texts[1] == """
    Proof 7: Latin
    1 word for 4 consequences, and 4 with no sample word

    Tq\u{301}
      q: attachment points changed
      T: kerned by the changed pair T q
      point top of q: marks attach differently
      pair T q: kerning changed from none to -12.5

    NO SAMPLE WORD
      d: joined public.kern2.round
      c: left public.kern2.round
      kerning before c: changed with its group
      kerning before d: changed with its group

    PROBLEMS
      circular borrowing: loop borrows itself

    """
}

table Letter | glyph: Str | typed: Str {
  a          | "a"        | "a"
  c          | "c"        | "c"
  o          | "o"        | "o"
  oacute     | "oacute"   | "ó"
  cyrillic_o | "o-cy"     | "о"
  omicron    | "omicron"  | "ο"
  comma      | ","        | ","
}

// This reads the finished text, and knows a word's glyphs only by its characters.
test "an affected letter is under a word that has it, or is listed if no word does" (
  edited: List<Letter>,
  words: List<List<Letter>>,
) {
  list = words.map(word => word.map(letter => letter.typed).join("")).join(" ")
  lines = sheets_for(list, (edit f) => {
    for letter in edited { f.glyphs[letter.glyph].width += 1 }
  })
    .join("")
    .lines()
    .map(line => copy line)

  for letter in Letter.all {
    var heading = "", headings = List<Text>()
    for line in lines {
      if not line.starts_with("  ") { heading = line }
      if line.starts_with("  {letter.glyph}:") or line.starts_with("  {letter.glyph} (") {
        headings.push(heading)
      }
    }

    is_affected = edited.has(letter)
      or (edited.has(:o) and letter is not :a | :comma)
      or (edited.has(:c) and letter is :o)
    if not is_affected {
      expect headings == []
    } else if list.contains(letter.typed) {
      expect not headings.is_empty()
      expect headings.all(word => word.contains(letter.typed) and list.words().has(word))
    } else {
      expect headings == ["NO SAMPLE WORD"]
    }
  }
}

// Each glyph is named by its character. The font has no t, so only a form can show the T of a word.
table Cased | small: Str | capital: Str {
  a         | "a"        | "A"
  t         | "t"        | "T"
  sharp_s   | "ß"        | "SS"
  de        | "д"        | "Д"
}

const cased_glyphs = "aATßSдД"

fn has_both_scripts(word: Str) -> Bool {
  word.chars.any(c => c is 'д' | 'Д') and word.chars.any(c => c is not 'д' | 'Д')
}

// This reads the finished text, and knows a word's glyphs only by its characters.
test "a form or a mixed word is only used for what no better word shows, and no word is spare" (
  is_widened: [Bool; 7],
  spellings: List<List<(Cased, Bool)>>,
) {
  var recorded = Font {}
  for letter in cased_glyphs.chars { recorded.glyphs["{letter}"] = drawn("{letter}") }
  affected =
    List.filled_by(7, at => at).filter(at => is_widened[at]).map(at => recorded.glyphs.keys()[at])
  var edited = copy recorded
  for name in affected { edited.glyphs[name].width += 1 }

  var written = List<Text>(), forms = List<(Text, Text)>()
  for letters in spellings.filter(word => not word.is_empty()) {
    typed =
      letters.map(((one, is_capital)) => copy if is_capital { one.capital } else { one.small })
    word = typed.join("")
    first = if typed[0] == "ß" { "Ss" } else { letters[0].0.capital }
    written.push(word)
    forms.push((first + typed[1..].join(""), word))
    forms.push((letters.map(((one, _)) => one.capital).join(""), word))
  }

  usable = written.filter(word => word.chars.all(c => recorded.glyphs.has("{c}")))
  forms.retain(((form, _)) => form.chars.all(c => recorded.glyphs.has("{c}")))
  gaps = affected.filter(name => not usable.any(word => word.contains(name)))

  unmixed = usable.filter(word => not has_both_scripts(word))
  unmixed_gaps = affected.filter(name => not unmixed.any(word => word.contains(name)))
  rare = unmixed_gaps.filter(name => {
    not forms.any(((form, _)) => form.contains(name) and not has_both_scripts(form))
  })

  var listed = List<Text>(), sampled = Set<Text>(), in_proof = List<Text>()
  for text in sheets_between(recorded, edited, written.join(" "), fills_gaps: true) {
    var chosen = List<Text>()
    for (heading, items) in sections_of_text(text) {
      names = items.map(item => copy item.cut(':').0)
      if heading == "NO SAMPLE WORD" {
        listed.append(names.chunks(2).map(entry => copy entry[0]))  // Each has a control string.
        continue
      }

      word = heading.cut(' ').0
      expect names.all(name => word.contains(name))
      sampled.extend(names)
      chosen.push(word)
      if usable.has(heading) { continue }

      expect unmixed_gaps.any(name => word.contains(name))
      if has_both_scripts(word) {
        expect rare.any(name => word.contains(name) and gaps.has(name))
      }

      expect forms.first_where(((form, _)) => form == word) is some((_, origin))
        and heading == "{word} (from {origin})"
    }

    for word in chosen {
      expect affected.any(
        name => word.contains(name) and chosen.count(any_word => any_word.contains(name)) == 1
      )
    }

    in_proof.append(chosen)
  }

  for word in in_proof.filter(one => has_both_scripts(one)) {
    expect rare.any(name => word.contains(name) and in_proof.count(one => one.contains(name)) == 1)
  }

  expect listed.sorted()
    == gaps.filter(name => not forms.any(((form, _)) => form.contains(name))).sorted()
  expect sampled == Set.of(affected).difference(Set.of(listed))
}

// A small world for kerning. On each side a glyph is in one group or none, and any glyph or group
// may be kerned against any other.
type Name = a | b | c
type Group = x | y
type Amount = Int where 0 <= it <= 2

// Each side has five keys, which are the glyphs and then the groups.
type Key = Int where 0 <= it < 5

type Spacing {
  groups: [[Group?; 3]; 2],  // by side, and then by glyph
  amounts: [[Amount?; 5]; 5],
  absent: Name? = none,
  is_swapped: Bool = false,  // a and b have each other's characters
}

type Respacing =
  | regroup(Name, Side, Group?)
  | kern(Key, Key, Amount?)
  | rename_groups(Side)
  | leave_out(Name?)
  | swap_characters

fn Spacing.apply(edit self, step: Respacing) {
  match step {
    :regroup(name, side, group) => @groups[Int(side)][Int(name)] = group
    :kern(first, second, amount) => @amounts[first][second] = amount
    :rename_groups(side) => {
      for edit group in @groups[Int(side)] { group = group.map(was => Group.all[1 - Int(was)]) }
      if side is :first {
        @amounts.swap(3, 4)
      } else {
        for edit row in @amounts { row.swap(3, 4) }
      }
    }
    :leave_out(name) => @absent = name
    :swap_characters => @is_swapped = not @is_swapped
  }
}

fn Spacing.glyph_for(self, typed: Name) -> Name {
  if @is_swapped and typed is not :c { Name.all[1 - Int(typed)] } else { typed }
}

fn Spacing.font(self) -> Font {
  var made = Font {}
  made.glyphs["acute"] = drawn("\u{301}")
  for name in Name.all {
    if @absent != name { made.glyphs[name.name] = drawn(@glyph_for(name).name) }
    for side in Side.all {
      group = @groups[Int(side)][Int(name)] else continue
      made.groups.get_or_insert("{side.prefix}{group.name}", []).push(name.name)
    }
  }

  for row, first in keys_of(:first) {
    for column, second in keys_of(:second) {
      if @amounts[row][column] is some(amount) { made.kerning[Pair { first, second }] = amount }
    }
  }

  made
}

fn keys_of(side: Side) -> List<Text> {
  Name.all.map(name => copy name.name) + Group.all.map(group => "{side.prefix}{group.name}")
}

fn Spacing.between(self, first: Name, second: Name) -> Int {
  row = @groups[0][Int(first)].map(group => 3 + Int(group)) else Int(first)
  column = @groups[1][Int(second)].map(group => 3 + Int(group)) else Int(second)
  @amounts[Int(first)][Int(second)]
    else @amounts[Int(first)][column]
    else @amounts[row][Int(second)]
    else @amounts[row][column]
    else 0
}

fn Spacing.spell(self, word: [Name]) -> List<Name>? {
  glyphs = word.map(typed => @glyph_for(typed))
  if glyphs.any(name => @absent == name) { none } else { glyphs }
}

fn are_respaced(was: Spacing, now: Spacing, first: Name, second: Name) -> Bool {
  [first, second].all(name => was.absent != name and now.absent != name)
    and was.between(first, second) != now.between(first, second)
}

// The word sets the glyph against a neighbor that it's now kerned differently with. If the word
// could be set before, it had the same two glyphs against each other.
fn shows_kerning(was: Spacing, now: Spacing, word: [Name], name: Name, side: Side) -> Bool {
  glyphs = now.spell(word) else return false
  old_glyphs = was.spell(word) else glyphs
  neighbors(glyphs).any(two => {
    two[Int(side)] == name
      and are_respaced(was, now, two[0], two[1])
      and neighbors(old_glyphs).has(two)
  })
}

fn neighbors(glyphs: [Name]) -> List<[Name; 2]> {
  List.filled_by(glyphs.size - 1, at => [glyphs[at], glyphs[at + 1]])
}

test "kerning that changed with a group is under a word that shows it, or is listed if none does" (
  groups: [[Group?; 3]; 2],
  amounts: [[Amount?; 5]; 5],
  earlier: Respacing,
  steps: List<Respacing>,
  spellings: List<(Name, Name, Name?)>,
  has_marks: Bool,
) {
  var was = Spacing { groups, amounts }
  was.apply(earlier)
  var now = copy was
  for step in steps.first_items(5) { now.apply(step) }

  words = Map.of(spellings, ((first, second, third)) => {
    word = [some(first), some(second), third].filter_map(name => name)
    (word.map(name => name.name).join(if has_marks { "\u{301}" } else { "" }), word)
  })

  sections =
    sheets_between(was.font(), now.font(), words.keys().join(" ")).flat_map(sections_of_text)
  for name in Name.all {
    for side in Side.all {
      line = "kerning {if side is :first { "after" } else { "before" }} {name.name}"
      headings = sections.flat_map(((heading, items)) => {
        items.filter(item => item.starts_with(line)).map(_ => copy heading)
      })

      is_owed = was.groups[Int(side)][Int(name)] != now.groups[Int(side)][Int(name)]
        and Name.all.any(other => {
          (first, second) = if side is :first { (name, other) } else { (other, name) }
          are_respaced(was, now, first, second)
        })

      showing = words.keys().filter(word => shows_kerning(was, now, words[word], name, side))
      if not is_owed {
        expect headings == []
      } else if showing.is_empty() {
        expect headings == ["NO SAMPLE WORD"]
      } else {
        expect headings is [word] and showing.has(word)
      }
    }
  }
}
