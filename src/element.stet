// An XML document as a tree. All of a UFO's files are XML.
import xml

pub data Element {
  name: Text,
  attributes: List<(Text, Text)> = [],
  children: List<Element> = [],
  text: Text = "",
}

// A file isn't what its name promises. `why` is for the designer to read.
pub data Malformed { why: Text }

// Returns the document's root.
pub fn parse(contents: [u8]) -> Element {
  text = contents.utf8() else fail Malformed { why: "it isn't UTF-8" }
  events = xml.read_all(text, xml.Limits { skip_doctype: true }) catch e {
    fail Malformed { why: "it isn't valid XML ({e})" }
  }

  var open = List<Element>()
  for event in take events {
    match take event {
      :open(tag) => open.push(Element {
        name: tag.name,
        attributes: tag.attributes.map(each => (each.name, each.value)),
      })
      :text(more) => if edit open.last() is some(current) { current.text.add(more) }
      :close => {
        closed = open.pop() else panic("the reader only closes what it has opened")
        edit parent = open.last() else return closed
        parent.children.push(closed)
      }
    }
  }

  fail Malformed { why: "it's empty" }
}

pub fn Element.attribute(self, name: Str) -> Str? {
  for (key, value) in @attributes {
    if key == name { return value }
  }

  none
}

pub fn Element.required(self, name: Str) -> Str {
  @attribute(name) else fail Malformed { why: "<{@name}> has no {name}" }
}
