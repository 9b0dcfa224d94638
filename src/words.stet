// Wording as a list of words, so that an amendment never strikes half of one. A punctuation mark at
// either end of a word is a word of its own, and so are a dash and the break between paragraphs.
import unicode

// `joins_left` and `joins_right` say that no space goes on that side.
pub data Word { text: Text, joins_left: Bool = false, joins_right: Bool = false }

const openers = "([\"'“‘«¿¡"
const closers = ")]\"'”’».,;:!?"
const dash = "—"

pub const paragraph_break = Word { text: "\n\n", joins_left: true, joins_right: true }

// `text` is as `paper.prose` leaves it.
pub fn split(text: Str) -> List<Word> {
  var words = List<Word>()
  for paragraph in text.split_text("\n\n") {
    if not words.is_empty() { words.push(paragraph_break) }
    for chunk in unicode.words(paragraph) { words.append(peel(chunk)) }
  }

  // Inserted wording such as ", unless" or "—if any—" has to close up to the words around it.
  if edit words.first() is some(first)
      and is_mark(first, if first.joins_right { dash } else { closers }) {
    first.joins_left = true
  }

  if edit words.last() is some(last)
      and is_mark(last, if last.joins_left { dash } else { openers }) {
    last.joins_right = true
  }

  words
}

fn is_mark(word: Word, marks: Str) -> Bool {
  word.text.char_count() == 1 and marks.contains(word.text)
}

// Separates the punctuation at either end of some text that has no spaces.
fn peel(chunk: Str) -> List<Word> {
  if chunk.is_empty() { return [] }
  chars = chunk.char_list()
  var start = 0, end = chars.size
  while end - start > 1 and closers.chars.has(chars[end - 1]) { end -= 1 }
  while end - start > 1 and openers.chars.has(chars[start]) { start += 1 }

  var middle = ""
  for char in chars[start..end] { middle.push_char(char) }
  var words = chars[..start].map(mark => Word { text: "{mark}", joins_right: true })
  words.append(split_at_dashes(middle))
  words + chars[end..].map(mark => Word { text: "{mark}", joins_left: true })
}

fn split_at_dashes(chunk: Str) -> List<Word> {
  (left, some(right)) = chunk.cut_text(dash) else return [Word { text: chunk }]
  mark = Word { text: dash, joins_left: not left.is_empty(), joins_right: not right.is_empty() }
  peel(left) + [mark] + peel(right)
}

// Returns the text of each word, with any space that goes before it. A break that doesn't separate
// two paragraphs, as when a whole one was struck, has no text.
pub fn spell(words: [Word]) -> List<Text> {
  end = words.find_last_where(word => word != paragraph_break) else 0
  List.filled_by(words.size, at => {
    word = words[at]
    before = if at > 0 { words[at - 1] } else { paragraph_break }
    if word == paragraph_break and (before == paragraph_break or at > end) { return "" }
    if before.joins_right or word.joins_left { word.text } else { " {word.text}" }
  })
}

pub fn join(words: [Word]) -> Text { spell(words).join("") }

// Returns each position at which `quoted` begins.
pub fn occurrences(words: [Word], quoted: [Word]) -> List<Size> {
  claim every start in result { is_at(words, quoted, start) }
  claim every start in 0..=words.size {
    if is_at(words, quoted, start) { result.has(start) }
  }

  var found = List<Size>()
  for start in 0..=words.size - quoted.size {
    if every at in 0..quoted.size { words[start + at].text == quoted[at].text } {
      found.push(start)
    }
  }

  found
}

pub spec fn is_at(words: [Word], quoted: [Word], start: Int) -> Bool {
  0 <= start <= words.size - quoted.size
    and every at, word in quoted { words[start + at].text == word.text }
}
