// Looks things up by name. Today's names have only plain spaces, but one that an older edition read
// may have others, and those may be all that tell it from another name.
import ./editions { Spaces }
import ./paper { plain_spaced }

pub type Names<T> { by_spelling: Map<Text, T>, by_plain: Map<Text, T> }

pub fn Names.new() -> Names<T> { Names { by_spelling: Map(), by_plain: Map() } }

pub fn Names.add<T: Copy>(edit self, name: Str, take value: T) {
  _ = @by_plain.get_or_insert(plain_spaced(name), value)
  @by_spelling[name] = value
}

// What a paper with these spaces means by the name. Of several that are alike, that's the one which
// it spells exactly, or else the first.
pub fn Names.find<T: Copy>(self, name: Str, spaces: Spaces) -> T? {
  if @by_spelling.get(name) is some(value) { return value }
  if spaces is :ascii { return none }
  try @by_plain.get(plain_spaced(name))
}

// How such a paper's reference is read. One that's copied from an older name keeps its spaces.
pub fn Names.spelling(self, typed: Str, spaces: Spaces) -> Text {
  if @by_spelling.has(typed) { typed } else { plain_spaced(typed, spaces) }
}

test "a name means the one that it spells, or else by today's rules the first that's alike" {
  var names = Names<Int>()
  names.add("A\u{a0}1", 1)
  names.add("A 1", 2)
  expect names.find("A 1", each(Spaces.all)) == 2
  expect names.find("A\u{202f}1", :unicode) == 1 and names.find("A\u{202f}1", :ascii) is none
  expect names.spelling("A\u{a0}1", :unicode) == "A\u{a0}1"
  expect names.spelling("A\u{202f}1", :unicode) == "A 1"
}
