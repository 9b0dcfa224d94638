// Wording as a list of words, so that an amendment never strikes half of one. A punctuation mark at
// either end of a word is a word of its own, and so are a dash and the break between paragraphs.
import unicode

// `joins_left` and `joins_right` say that no space goes on that side.
pub data Word { text: Text, joins_left: Bool = false, joins_right: Bool = false }

const openers = "([\"'“‘«¿¡"
const closers = ")]\"'”’».,;:!?"
const dash = "—"

pub const paragraph_break = Word { text: "\n\n", joins_left: true, joins_right: true }

// `text` is as `paper.prose` leaves it.
pub fn split(text: Str) -> List<Word> {
  var words = List<Word>()
  for paragraph in text.split_text("\n\n") {
    if not words.is_empty() { words.push(paragraph_break) }
    for chunk in unicode.words(paragraph) { words.append(split_chunk(chunk)) }
  }

  // Inserted wording such as ", unless" or "—if any—" has to close up to the words around it.
  if edit words.first() is some(first)
      and is_mark(first, if first.joins_right { dash } else { closers }) {
    first.joins_left = true
  }

  if edit words.last() is some(last)
      and is_mark(last, if last.joins_left { dash } else { openers }) {
    last.joins_right = true
  }

  words
}

fn is_mark(word: Word, marks: Str) -> Bool {
  word.text.char_count() == 1 and marks.contains(word.text)
}

// Splits some text that has no spaces.
fn split_chunk(chunk: Str) -> List<Word> {
  (opening, middle, closing) = peel(chunk)
  parts = middle.split_text(dash).list()
  var words = List<Word>()
  for at, part in parts {
    if at > 0 {
      words.push(Word {
        text: dash,
        joins_left: not words.is_empty(),
        joins_right: not part.is_empty(),
      })
    }

    (left, text, right) = peel(part)
    if not text.is_empty() { words.append(left + [Word { text }] + right) }
  }

  opening + words + closing
}

// Separates the punctuation at either end from what's between.
fn peel(chunk: Str) -> (List<Word>, Text, List<Word>) {
  chars = chunk.char_list()
  var start = 0, end = chars.size
  while end - start > 1 and closers.chars.has(chars[end - 1]) { end -= 1 }
  while end - start > 1 and openers.chars.has(chars[start]) { start += 1 }

  var middle = ""
  for char in chars[start..end] { middle.push_char(char) }
  (
    chars[..start].map(mark => Word { text: "{mark}", joins_right: true }),
    middle,
    chars[end..].map(mark => Word { text: "{mark}", joins_left: true }),
  )
}

// Returns the text of each word, with any space that goes before it. A break that doesn't separate
// two paragraphs, as when a whole one was struck, has no text.
pub fn spell(words: [Word]) -> List<Text> {
  end = words.find_last_where(word => word != paragraph_break) else 0
  List.filled_by(words.size, at => {
    word = words[at]
    before = if at > 0 { words[at - 1] } else { paragraph_break }
    if word == paragraph_break and (before == paragraph_break or at > end) { return "" }
    if before.joins_right or word.joins_left { word.text } else { " {word.text}" }
  })
}

pub fn join(words: [Word]) -> Text { spell(words).join("") }

// Returns each position at which `quoted` begins.
pub fn occurrences(words: [Word], quoted: [Word]) -> List<Size> {
  claim every start in result { is_at(words, quoted, start) }
  claim every start in 0..=words.size {
    if is_at(words, quoted, start) { result.has(start) }
  }

  var found = List<Size>()
  for start in 0..=words.size - quoted.size {
    if every at in 0..quoted.size { words[start + at].text == quoted[at].text } {
      found.push(start)
    }
  }

  found
}

pub spec fn is_at(words: [Word], quoted: [Word], start: Int) -> Bool {
  0 <= start <= words.size - quoted.size
    and every at, word in quoted { words[start + at].text == word.text }
}
