// The folder that holds a group's papers. No other module touches files.
import file_changes
import io
import json
import ./agenda { Agenda }
import ./business { Business }
import ./documents
import ./draft
import ./editions
import ./paper { Mistake }
import ./proceedings { Proceedings }
import ./proposals { Proposal }
import ./record { Record }
import ./rules_paper
import ./safekeeping { Document, Found }
import ./voting { Rules }

// Why the folder can't be used, in words for the secretary.
pub data Problem { message: Text }

// A document is there but can't be read, so there's no telling what it holds.
pub data Unreadable { message: Text }

// The record has been changed to one that this copy of the program would erase.
pub data Overtaken {}

// `rules` are for the next meeting that opens. `held` is as it was saved, so it hasn't received any
// new proposals yet. `outlook` is where the motions will stand once it has. `written` has the
// proposals in the file's order.
pub data Papers { rules: Rules, written: List<Proposal>, held: Proceedings, outlook: Business }

// Keeps out a second copy of the program, unless the whole folder is replaced.
pub fn lock(folder: Path) -> io.Lock {
  io.lock("{folder}/", 0s) catch e {
    if e.reason is :busy {
      fail Problem { message: "another copy of the program is using that folder" }
    }

    fail file_problem(e)
  }
}

pub fn load(folder: Path) -> Papers {
  rules = blaming("rules.txt", () => rules_paper.parse(io.read_text("{folder}/rules.txt")))
  found = read_record(folder)
  edition = found?.draft_edition() else editions.latest
  drafted = blaming("draft.txt", () => draft.parse(io.read_text("{folder}/draft.txt"), edition))
  saved = found else Record { draft: drafted, proposals: [], steps: [] }
  blaming("draft.txt", () => saved.check_draft(drafted))
  written = read_proposals(folder, saved)
  proposed = blaming("proposals.txt", () => saved.received_then_new(written))

  // What a new proposal has to fit depends on the reading, so the record is replayed without them.
  recorded = blaming("record.json", () => saved.replay(Agenda.new(drafted, saved.proposals)))
  held = blaming("proposals.txt", () => recorded.replayed_with(proposed[saved.proposals.size..]))
  outlook = held.outlook() catch refusal {
    fail Problem { message: "proposals.txt: {refusal.message}" }
  }

  Papers { rules, written, held, outlook }
}

pub fn read_proposals(folder: Path, saved: Record) -> List<Proposal> {
  blaming("proposals.txt", () => {
    proposals.parse(io.read_text("{folder}/proposals.txt"), saved.editions())
  })
}

fn read_record(folder: Path) -> Record? {
  contents = read_if_there("{folder}/record.json") else {
    minutes = read_if_there("{folder}/output/minutes.txt")
    charter = read_if_there("{folder}/output/charter.txt")
    if not safekeeping.has_met(minutes, charter) { return none }
    fail Problem {
      message: "record.json is missing, but output/ tells of a meeting. Put it back, or move output/ away to start afresh",
    }
  }

  json.decode_saved<Record>(contents) catch e {
    fail Problem { message: "record.json is damaged: {e}" }
  }
}

fn read_if_there(file: Path) -> List<u8>? {
  io.read(file) catch e {
    if e.reason is :missing { return none }
    fail file_problem(e)
  }
}

// One atomic write, so that a crash leaves the record as it was before the step or after it.
// `held` is from before the step, so that an undo can save over the step that it takes back.
pub fn save_record(folder: Path, held: Proceedings, next: Proceedings) {
  claim if succeeds { file_changes.Snapshot.replace_if_unchanged returned _ }

  // It erases no step that this copy doesn't know of.
  claim before file_changes.Snapshot.replace_if_unchanged(replaced, _, _, _) {
    if replaced.bytes is some(text) {
      last json.decode_saved<Record>(text) returned erased
        and erased.steps.is_prefix_of(held.entries.map(entry => entry.step))
    }
  }

  file: Path = "{folder}/record.json"
  seen = file_changes.snapshot(file) catch e { fail file_problem(e) }
  if seen.bytes is some(contents) {
    found = json.decode_saved<Record>(contents) catch _ { fail Overtaken {} }
    if not safekeeping.is_earlier_stage(found, held) { fail Overtaken {} }
  }

  seen.replace_if_unchanged(file, json.pretty(json.encode(record.of(next)))) catch e {
    if e.reason is :changed { fail Overtaken {} }
    fail file_problem(e)
  }
}

// Copies the documents if writing them again would lose anything, and returns where they went.
pub fn keep_unrecorded(folder: Path, found: Found, held: Proceedings) -> Text? {
  if found.says_more_than(held) {
    return copy_documents(folder) catch e {
      fail Problem {
        message: "record.json may be out of date, and the documents can't be copied: {e.unquoted()}",
      }
    }
  }

  if found.trouble() is some(message) { fail Unreadable { message } }
  none
}

// It goes on past one that can't be read, since the others may still have to be kept.
pub fn read_documents(folder: Path) -> Found {
  Found {
    charter: read_document("{folder}/output/charter.txt"),
    working_draft: read_document("{folder}/output/working-draft.txt"),
    minutes: read_document("{folder}/output/minutes.txt"),
  }
}

fn read_document(file: Path) -> Document {
  contents = read_if_there(file) catch problem { return :unreadable(problem.message) }
  :text(contents else return :missing)
}

fn copy_documents(folder: Path) -> Text {
  var number = 1
  while io.exists("{folder}/output/kept-{number}") { number += 1 }
  kept: Path = "{folder}/output/kept-{number}"
  {
    io.make_folders(kept)
    for name in ["charter.txt", "working-draft.txt", "minutes.txt"] {
      document: Path = "{folder}/output/{name}"
      if io.exists(document) { io.copy_file(document, "{kept}/{name}") }
    }
  } catch e {
    io.remove_tree(kept) catch _ {}  // Part of a copy could be taken for the whole.
    fail e
  }

  "output/kept-{number}"
}

// These follow from the record. If a crash leaves them behind it, the next start writes them again.
pub fn write_documents(folder: Path, held: Proceedings) -> Found {
  charter = documents.charter(held.business).into_bytes()
  working_draft = documents.working_draft(held.business).into_bytes()
  minutes = documents.minutes(held).into_bytes()
  {
    io.make_folders("{folder}/output")
    io.save("{folder}/output/charter.txt", charter)
    io.save("{folder}/output/working-draft.txt", working_draft)
    io.save("{folder}/output/minutes.txt", minutes)
  } catch e {
    fail file_problem(e)
  }

  Found { charter: :text(charter), working_draft: :text(working_draft), minutes: :text(minutes) }
}

// Reports a mistake as being in this file.
fn blaming<T: Owned>(file: Str, work: fn() -> T fails Mistake | io.Error) -> T {
  work() catch e {
    fail match e {
      Mistake(mistake) => {
        place = if mistake.line is some(line) { "{file}, line {line}" } else { file }
        Problem { message: "{place}: {mistake.message}" }
      }
      io.Error(error) => file_problem(error)
    }
  }
}

fn file_problem(error: io.Error) -> Problem { Problem { message: "{error.unquoted()}" } }
