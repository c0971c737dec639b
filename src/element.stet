// Reads an XML document as a tree. All of a UFO's files are XML, in UTF-8, with no namespaces and
// no entities of their own.
import scan { Scanner }

pub data Element {
  name: Text,
  attributes: List<(Text, Text)> = [],
  children: List<Element> = [],
  text: Text = "",
}

// A file isn't what its name promises. `why` is for the designer to read.
pub data Malformed { why: Text }

pub fn Element.attribute(self, name: Str) -> Str? {
  for (key, value) in @attributes {
    if key == name { return value }
  }

  none
}

pub fn Element.required(self, name: Str) -> Str {
  @attribute(name) else fail Malformed { why: "<{@name}> has no {name}" }
}

const blank = ascii_set(" \t\r\n")
const ends_name = ascii_set(" \t\r\n<>/=&'\"")

// Returns the document's root. A document that's cut short anywhere before its end is refused.
pub fn parse(contents: [u8]) -> Element {
  text = contents.utf8() else fail Malformed { why: "it isn't UTF-8" }
  var input = scan.new(text.trim_prefix("\u{feff}"))
  read_document(edit input) catch e {
    fail match e {
      scan.ParseError(wrong) => Malformed { why: "line {wrong.line}: {wrong.message}" }
      TooDeep(_) => Malformed { why: "its elements are nested too deeply" }
    }
  }
}

fn read_document(edit input: Scanner) -> Element {
  skip_asides(edit input)
  if input.eat("<!DOCTYPE") {
    _ = read_through(edit input, ">")
    skip_asides(edit input)
  }

  root = read_element(edit input)
  skip_asides(edit input)
  if not input.is_at_end() { fail input.error("there's more after the last element") }
  root
}

fn read_element(edit input: Scanner) -> Element {
  max_depth 500  // This only protects the stack. Real files have fewer than 20 levels.

  read_symbol(edit input, "<")
  var found = Element { name: read_name(edit input) }
  loop {
    input.skip_while(blank)
    if input.eat("/>") { return found }
    if input.eat(">") { break }
    found.attributes.push(read_attribute(edit input))
  }

  loop {
    found.text.add(read_text(edit input, '<'))
    if input.eat("</") { break }
    if input.eat("<![CDATA[") {
      found.text.add(read_through(edit input, "]]>"))
    } else if not skip_aside(edit input) {
      found.children.push(read_element(edit input))
    }
  }

  if read_name(edit input) != found.name { fail input.error("<{found.name}> isn't closed") }
  read_symbol(edit input, ">")
  found
}

fn read_attribute(edit input: Scanner) -> (Text, Text) {
  name = read_name(edit input)
  read_symbol(edit input, "=")
  input.skip_while(blank)
  if input.eat("'") {
    value = read_text(edit input, '\'')
    read_symbol(edit input, "'")
    return (name, value)
  }

  read_symbol(edit input, "\"")
  value = read_text(edit input, '"')
  read_symbol(edit input, "\"")
  (name, value)
}

fn read_name(edit input: Scanner) -> Text {
  name = copy input.eat_until_one_of(ends_name)
  if name.is_empty() { fail expected(input, "a name") }
  name
}

// Reads up to `end`, and replaces references such as &amp; and &#233; with their characters.
fn read_text(edit input: Scanner, end: Ascii) -> Text {
  var rest = input.eat_until(end), text = ""
  loop {
    (plain, after) = rest.cut('&')
    text.add(plain)
    (name, some(more)) = (after else return text).cut(';') else fail input.error("an & has no ;")
    text.push_char(referred_to(name) else fail input.error("&{name}; isn't a character"))
    rest = more
  }
}

fn referred_to(name: Str) -> Char? {
  match name {
    "amp" => '&'
    "lt" => '<'
    "gt" => '>'
    "quot" => '"'
    "apos" => '\''
    else => {
      digits = try name.strip_prefix("#")
      code = if digits.starts_with("x") {
        digits[1..].parse_digits(16)
      } else {
        digits.parse_digits(10)
      }

      Char.of(try u32.of(try code))
    }
  }
}

fn skip_asides(edit input: Scanner) {
  input.skip_while(blank)
  while skip_aside(edit input) { input.skip_while(blank) }
}

// Skips a comment or an instruction such as <?xml … ?>, and returns false if there's none here.
fn skip_aside(edit input: Scanner) -> Bool {
  end = if input.eat("<!--") { "-->" } else if input.eat("<?") { "?>" } else { return false }
  _ = read_through(edit input, end)
  true
}

fn read_through(edit input: Scanner, end: Str) -> Text {
  text = copy input.eat_until_text(end)
  read_symbol(edit input, end)
  text
}

fn read_symbol(edit input: Scanner, symbol: Str) {
  input.skip_while(blank)
  if not input.eat(symbol) { fail expected(input, symbol) }
}

fn expected(input: Scanner, wanted: Str) -> scan.ParseError {
  input.error(if input.is_at_end() { "it ends too soon" } else { "expected {wanted}" })
}
