// What the secretary, or a sync tool, does to the folder "papers". These work on the disk of a test
// that says `with folder`, and on a simulated machine's.
import io
import ../../folder
import ../../proceedings { Proceedings }

pub fn write(name: Str, contents: [u8]) { io.save(path_of(name), contents) }

pub fn remove(name: Str) { io.remove(path_of(name)) }

pub fn saved(name: Str) -> Text { io.read_text(path_of(name)) }

pub fn exists(name: Str) -> Bool { io.exists(path_of(name)) }

fn path_of(name: Str) -> Path {
  papers: Path = "papers"
  papers.inside(name) else panic("{name} is in the folder")
}

// Makes the folder, with these files in it.
pub fn lay_out(files: [(Str, [u8])]) {
  io.make_folders("papers")
  for (name, contents) in files {
    if name.starts_with("output/") { io.make_folders("papers/output") }
    write(name, contents)
  }
}

pub fn edit_file(name: Str, written: Str, corrected: Str) {
  write(name, saved(name).replace(written, corrected))
}

pub fn hand_in(proposals: Str) { write("proposals.txt", saved("proposals.txt") + proposals) }

// Replaces the record, whatever it had.
pub fn write_record(held: Proceedings) {
  remove("record.json")
  folder.save_record("papers", held, held)
}

// Why the folder can't be loaded. It's empty if it can.
pub fn problem() -> Text {
  _ = folder.load("papers") catch found { return found.message }
  ""
}

pub table Document | file: Str {
  charter          | "charter.txt"
  working_draft    | "working-draft.txt"
  minutes          | "minutes.txt"
}

// One that's missing has no entry.
pub type Documents = Map<Document, Text>

pub fn documents_in(place: Str) -> Documents {
  var found = Map<Document, Text>()
  for document in Document.all {
    name = "{place}/{document.file}"
    if exists(name) { found[document] = saved(name) }
  }

  found
}

// Leaves just these documents in output/.
pub fn put_back(wanted: Documents) {
  for document in Document.all {
    name = "output/{document.file}"
    if wanted.get(document) is some(text) { write(name, text) } else { remove(name) }
  }
}

pub fn record_and_documents() -> (Text, Documents) {
  (saved("record.json"), documents_in("output"))
}

pub fn saved_charter() -> Text { saved("output/charter.txt") }

pub fn saved_working_draft() -> Text { saved("output/working-draft.txt") }

pub fn saved_minutes() -> Text { saved("output/minutes.txt") }
