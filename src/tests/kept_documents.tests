// What a start does with documents that say more than the record.
import server/scenarios { run_command, start_command }
import ../app { App }
import ../fixtures { example }
import ../folder
import ../main { on_machine }
import ./helpers/chair { Chair, restarted, today }
import ./helpers/files {
  Document, Documents, documents_in, edit_file, exists, put_back, remove, saved, saved_charter,
  saved_minutes, saved_working_draft, write,
}
import ./helpers/keys { all_aye, carried, next_reading, open_meeting }
import ./helpers/program { chair_and_quit, first_screen }
import ./helpers/three_members { misprint_and_correction, with_three_members }

fn adopt_charter() { chair_and_quit(open_meeting + carried.repeat(11)) }

test "a start without the record doesn't wipe the charter" with scenarios {
  on_machine(example, () => {
    adopt_charter()
    remove("record.json")
    ended = run_command("papers")
    expect saved_charter().starts_with("# Charter of")
    expect ended.exit_code == 1 and ended.stderr.contains("record.json is missing")
  })
}

const decided: [Str] = ["record.json", "output/minutes.txt", "output/charter.txt"]

test "whichever files are lost, a start leaves what the rest say of our decisions" with scenarios {
  on_machine(example, () => {
    adopt_charter()
    var kept = Map<Text, Text>()
    for name in decided {
      if each(true, false) { kept[name] = saved(name) } else { remove(name) }
    }

    // It gets as far as the terminal if it has the record, or there's nothing to lose.
    has_loaded = run_command("papers").stderr.contains("can't use the terminal")
    for name, contents in kept { expect saved(name) == contents }
    expect has_loaded == (kept.is_empty() or kept.has("record.json"))
  })
}

// Returns the documents, which have two votes that the record lacks.
fn adopt_and_put_back_record() -> Documents {
  chair_and_quit(open_meeting)
  older = saved("record.json")
  chair_and_quit(all_aye.repeat(2))
  write("record.json", older)
  documents_in("output")
}

test "an older record doesn't wipe the charter" with scenarios {
  with_three_members(() => {
    adopted = adopt_and_put_back_record()
    first = first_screen()
    expect documents_in("output/kept-1") == adopted
    expect saved("output/kept-1/charter.txt").contains("Members serve one year.")
    expect first.contains("output/kept-1") and first.contains("record may be out of date")
    expect first.contains("▶ A1")

    expect not first_screen().contains("out of date")
    expect documents_in("output/kept-2").is_empty()
  })
}

test "a record from before a reading doesn't wipe its minutes" with scenarios {
  with_three_members(proposals: misprint_and_correction, () => {
    chair_and_quit(open_meeting + all_aye)
    older = saved("record.json")
    chair_and_quit(next_reading + all_aye)
    newer = documents_in("output")
    write("record.json", older)
    expect first_screen().contains("output/kept-1") and documents_in("output/kept-1") == newer
  })
}

test "it says where the documents were kept, even if there's no terminal" with scenarios {
  with_three_members(() => {
    _ = adopt_and_put_back_record()
    expect run_command("papers").stderr.contains("output/kept-1")
  })
}

test "it doesn't start if the documents can't be kept, and --check keeps none" with scenarios {
  with_three_members(() => {
    adopted = adopt_and_put_back_record()
    expect run_command("--check papers").exit_code == 0
    scenarios.main_host().edit_disk(disk => disk.denied = ["papers/output/kept-1/minutes.txt"])
    ended = run_command("papers", has_terminal: true)
    expect ended.exit_code == 1 and ended.stderr.contains("can't be copied")
    expect documents_in("output") == adopted and documents_in("output/kept-1").is_empty()
  })
}

test "whatever fails as it starts on an older record, the documents survive" with scenarios {
  with_three_members(() => {
    adopted = adopt_and_put_back_record()
    simulate(() => {
      _ = start_command("papers", has_terminal: true)
      scenarios.wait(1s)
    })

    scenarios.power_loss()
    chair_and_quit("")
    expect documents_in("output/kept-1") == adopted or documents_in("output/kept-2") == adopted
  })
}

test "documents that are behind the record, or follow an undo, aren't kept" with scenarios {
  with_three_members(() => {
    chair_and_quit(open_meeting)
    before = documents_in("output")
    chair_and_quit(all_aye)
    after = documents_in("output")
    put_back(before)

    expect not first_screen().contains("out of date") and documents_in("output") == after
    chair_and_quit("uy")
    expect not first_screen().contains("out of date") and documents_in("output") == before
    expect documents_in("output/kept-1").is_empty()
  })
}

test "with the minutes lost too, a working draft that has a vote's last trace is kept"
    with scenarios {
  with_three_members(() => {
    _ = adopt_and_put_back_record()
    for name in ["minutes.txt", "charter.txt"] { remove("output/{name}") }
    expect first_screen().contains("output/kept-1")
    expect saved("output/kept-1/working-draft.txt").contains("Members serve one year.")
  })
}

test "a working draft that has a vote's last trace is kept, though the minutes are old or cut short"
    with scenarios {
  with_three_members(() => {
    chair_and_quit(open_meeting)
    (record, minutes) = (saved("record.json"), saved_minutes())
    chair_and_quit(all_aye)
    write("record.json", record)
    write("output/minutes.txt", minutes.first_bytes(each(minutes.size, 40)))
    expect first_screen().contains("output/kept-1")
    expect saved("output/kept-1/working-draft.txt").contains("Members serve one year.")
    expect not first_screen().contains("kept") and documents_in("output/kept-2").is_empty()
  })
}

test "with the minutes lost, the working draft of an earlier reading isn't kept" with scenarios {
  with_three_members(proposals: misprint_and_correction, () => {
    chair_and_quit(open_meeting)
    earlier = saved_working_draft()
    chair_and_quit(all_aye + next_reading + all_aye)
    write("output/working-draft.txt", earlier)
    remove("output/minutes.txt")
    expect not first_screen().contains("out of date")
  })
}

test "editing the draft before the first meeting keeps nothing" with scenarios {
  with_three_members(() => {
    chair_and_quit(each("", open_meeting + "uy"))
    edited = "# {each("T", "Ours")}\n## Article 1\nOfficers serve two years.\n"
    write("draft.txt", edited)
    expect not first_screen().contains("kept") and documents_in("output/kept-1").is_empty()
    expect saved_working_draft().contains("Officers")
  })
}

test "a new title before the first meeting is no cause for a warning" with folder {
  _ = Chair()
  edit_file("draft.txt", "Driftwood", "Flotsam")
  expect restarted().app.notice.text == "" and saved_minutes().contains("Flotsam")
}

test "with no meeting in the record, only minutes from before the first excuse a working draft"
    with folder {
  var chair = Chair()
  unmet = saved_minutes()
  _ = chair.press(open_meeting + carried)
  (minutes, amended) = (saved_minutes().first_bytes(each(0..56)), saved_working_draft())
  if each(true, false) { remove("record.json") } else { _ = chair.press("uyuy") }
  write("output/minutes.txt", minutes)
  write("output/working-draft.txt", amended)
  _ = restarted()
  expect (documents_in("output/kept-1").get(:working_draft) == amended) == (minutes != unmet)
}

// A copy of the folder, as some step left it. `drafts` has the working drafts that led up to it.
pub data Backup { record: Text, documents: Documents, drafts: List<Text> }

// Adopts the charter, undoes that and the last amendment, and adopts a different charter.
pub fn backups() -> List<Backup> {
  var chair = Chair(), taken = List<Backup>(), drafts = List<Text>()
  for keys in [
    open_meeting,
    carried.repeat(9),
    carried,
    carried,
    "uyuy\rnnnnnnnnn\r",
    carried,
    "jy",
  ] {
    _ = chair.press(keys)
    if keys.starts_with("uy") { drafts.truncate(2) }
    drafts.push(saved_working_draft())
    taken.push(Backup { record: saved("record.json"), documents: documents_in("output"), drafts })
  }

  taken
}

// Each age picks a backup. A document may also be missing, and the minutes cut short.
data Restoration { record: u8, documents: [u8; 3], minutes_size: u8? }

test "whatever is put back, a start keeps the documents just if they'd lose a decision" (
  restorations: [Restoration],
) with folder {
  taken = backups()
  var kept = List<Documents>()
  for ages in restorations.first_items(4) {
    due = taken[ages.record % taken.size]
    var found = Map<Document, Text>()
    for document in Document.all {
      backup = taken.get(ages.documents[Int(document)] % 8) else continue
      found[document] = backup.documents[document]
    }

    if edit found.get(:minutes) is some(minutes) and ages.minutes_size is some(size) {
      minutes.truncate(size)
    }

    write("record.json", due.record)
    put_back(found)

    loses_charter = found.get(:charter) is some(charter)
      and charter.contains("##")
      and charter != due.documents[:charter]
    loses_minutes =
      found.get(:minutes) is some(minutes) and not due.documents[:minutes].starts_with(minutes)
    loses_last_trace = found.get(:working_draft) is some(text) and not due.drafts.has(text)
    is_kept = loses_charter or loses_minutes or loses_last_trace
    expect restarted().app.notice.text.contains("output/kept-{kept.size + 1}") == is_kept
    if is_kept { kept.push(found) }

    expect documents_in("output") == due.documents
    for at, documents in kept { expect documents_in("output/kept-{at + 1}") == documents }
    expect not exists("output/kept-{kept.size + 1}")
  }
}

test "documents that can't be read aren't overwritten, and are kept once they can be" with folder {
  taken = backups()
  write("record.json", taken[0].record)
  for name in ["minutes.txt", "charter.txt"] {
    Fs.denied.push("papers/output/{name}")
    expect App.new("papers", folder.load("papers"), today) fails folder.Problem { .. }
  }

  Fs.denied.push("papers/output/working-draft.txt")
  var chair = restarted()
  expect chair.app.notice.text.contains("output folder is out of date")

  Fs.denied = []
  expect documents_in("output") == taken.last()?.documents
  expect chair.press(carried).contains("output/kept-1")
  expect documents_in("output/kept-1") == taken.last()?.documents
}
