// A record or documents that arrive while the program is open.
import io
import server/scenarios
import ../documents
import ../folder
import ./helpers/chair { Chair, restarted }
import ./helpers/files {
  Document, Documents, documents_in, edit_file, exists, put_back, record_and_documents, remove,
  saved, saved_charter, saved_minutes, write,
}
import ./helpers/keys { all_aye, carried, consent, escape, open_meeting }
import ./helpers/program {
  chair_and_quit, first_screen, press, quit, screen, start_again, start_showing,
}
import ./helpers/three_members { with_three_members }
import ./kept_documents { Backup, backups }

// Opens a meeting, and returns the record and the documents of a copy of the folder that went on to
// adopt the charter and adjourn.
fn finished_elsewhere() -> (Text, Documents) {
  chair_and_quit(open_meeting)
  (record, documents) = record_and_documents()
  chair_and_quit(all_aye.repeat(2) + "jy")
  finished = record_and_documents()
  write("record.json", record)
  put_back(documents)
  finished
}

test "a record that arrives while the program is open stops every step, and undo" with scenarios {
  with_three_members(() => {
    (record, documents) = finished_elsewhere()
    program = start_showing("▶ A1")
    write("record.json", record)
    put_back(documents)
    press(program, each("t\r", all_aye, consent, "p", "wy", "jy", "uy"), start_again)
    expect not screen(program).contains(" was ") and screen(program).contains("▶ A1")
    quit(program)
    expect record_and_documents() == (record, documents)

    expect not first_screen().contains("kept") and documents_in("output/kept-1").is_empty()
    expect saved_charter().ends_with("\nMembers serve one year.\n")
  })
}

test "documents that arrive while the program is open stop a step, until a start keeps them"
    with scenarios {
  with_three_members(() => {
    (_, documents) = finished_elsewhere()
    (program, record) = (start_showing("▶ A1"), saved("record.json"))
    put_back(documents)
    press(program, "t\r", start_again)
    quit(program)
    expect saved("record.json") == record and documents_in("output/kept-1").is_empty()
    expect first_screen().contains("output/kept-1") and documents_in("output/kept-1") == documents
  })
}

test "a record that's older, missing or rewritten while the program is open is saved over"
    with scenarios {
  with_three_members(() => {
    program = start_showing("Not in session")
    press(program, open_meeting, "▶ A1")
    older = saved("record.json")
    press(program, all_aye, "was adopted")
    match each("older", "missing", "rewritten") {
      "older" => write("record.json", older)
      "missing" => remove("record.json")
      else => write("record.json", saved("record.json"))
    }

    press(program, "t\r", "Attendance was taken")
    quit(program)
    expect first_screen().contains("✓ A1") and documents_in("output/kept-1").is_empty()
  })
}

test "a record that arrives between meetings needs a restart, even if it can't be loaded"
    with folder {
  var chair = Chair()
  _ = chair.press(open_meeting + "jy")
  var other = restarted()
  _ = other.press(open_meeting)
  if each(true, false) { edit_file("record.json", "eighteen", "twenty") }
  files = copy Fs.files
  expect chair.press(open_meeting).contains(start_again) and Fs.files == files
}

test "a document that arrives and can't be read isn't overwritten" with folder {
  var chair = Chair()
  _ = chair.press(open_meeting)
  write("output/charter.txt", "# Theirs")
  Fs.read.answer_next(:failed(:denied))
  _ = chair.press("t\r")
  expect saved("output/kept-1/charter.txt") == "# Theirs"
}

test "documents that an undo couldn't rewrite stop no later step, and aren't kept" with folder {
  var chair = Chair()
  _ = chair.press(open_meeting + carried)
  Fs.failing_changes = [each(0..30)]
  _ = chair.press("uy" + escape)
  Fs.failing_changes = []
  expect chair.press("t\r").contains("Attendance was taken") and not exists("output/kept-1")
}

const steps: [Str] = ["t\r", "jy", "uy"]

// The age picks the backup that a file is to come from, or loses the file, or leaves it alone.
fn backup_or_loss(taken: [Backup], age: u8, name: Str) -> Backup? {
  if age % 12 == taken.size { remove(name) }
  taken.get(age % 12)
}

test "whatever arrives in a meeting, a step is refused just if it would lose a decision" (
  stage: u8,
  document_ages: [u8; 3],
  record_age: u8,
  step: u8,
) with folder {
  taken = backups()
  own = taken[stage % 6]
  write("record.json", own.record)
  io.remove_tree("papers/output")
  var chair = restarted(), would_lose = false
  for document in Document.all {
    name = "output/{document.file}"
    other = backup_or_loss(taken, document_ages[Int(document)], name) else continue
    text = other.documents[document]
    write(name, text)
    would_lose = would_lose or match document {
      :charter => text.contains("##") and text != own.documents[:charter]
      :working_draft => not own.drafts.has(text)
      :minutes => not own.documents[:minutes].starts_with(text)
    }
  }

  if backup_or_loss(taken, record_age, "record.json") is some(other) {
    write("record.json", other.record)
    would_lose = would_lose or not own.documents[:minutes].starts_with(other.documents[:minutes])
  }

  (files, held) = (copy Fs.files, copy chair.app.held)
  expect chair.press(steps[step % steps.size]).contains(start_again) == would_lose
  expect chair.app.mode is :floor and (chair.app.held == held) == would_lose
  if would_lose {
    expect Fs.files == files
  } else {
    expect restarted().app.held == chair.app.held and not exists("output/kept-1")
  }
}

// The lock is on the folder, so it doesn't keep out a copy that's started after that was replaced.
test "one copy of the program doesn't erase another's vote" with folder {
  var first = Chair()
  _ = first.press(open_meeting)
  var second = restarted()
  _ = second.press(carried)
  expect first.press("t\r").contains(start_again)
  expect folder.load("papers").held == second.app.held and saved_minutes().contains("was adopted")
}

test "however two copies take turns, all that either has announced stays in the record" (
  turns: [(Bool, u8)],
) with folder {
  var first = Chair()
  _ = first.press(open_meeting)
  var chairs: List<Chair> = [first, restarted()]
  keys: [Str] = [open_meeting, carried, "\rnnnnnnnnn\r", "cy", "p", "wy", "t\r", "jy"]
  for (is_second, choice) in turns.first_items(15) {
    edit chair = chairs[if is_second { 1 } else { 0 }]
    if keys.get(choice % 10) is some(typed) { _ = chair.press(typed) } else { chair = restarted() }
    recorded = documents.minutes(folder.load("papers").held)
    expect saved_minutes() == recorded
    for either in chairs {
      expect recorded.starts_with(documents.minutes(either.app.held))
    }
  }
}
