# Reviews

## 2027-01-08, of bcc9f90
I read all the code, and typed into the built program in a terminal. I tried the edges of the
thresholds with each kind of abstention, stray keys at the prompts, tiny screens, odd punctuation and
Unicode, time zones, links, a record cut short, and files put back before and during a run. I also
ran 400 random folders through 8 sittings each, with late and reordered proposals, undo and further
readings, and restarted after each. None panicked, changed an adjourned meeting's minutes or came back
different. I found no wrong count or order of business.

Size is no trouble. With 1,000 proposals on one article, a consent averages 0.07 s and an undo takes
under 2 s. Amendments 300 deep work, and so does a draft of 100,000 words with 500 members.

### Bugs, worst first
The members are A, B and C, with a quorum of 2. Article 1 is "Members serve two years.", and A1
strikes "two years" and inserts "one year".

**1. A newer record that arrives while the program is open is wiped, with the charter and minutes.**
- Input: open a meeting with everyone present, and quit. In a copy of the folder, adopt A1 and the
  charter, and adjourn. Start the program on the first folder. While it's open, copy the other's files
  over it, as a sync tool or a secretary restoring the right record would. Press `t` and Enter.
- Right: those decisions survive, or the step is refused. By rule 7 an announced decision is never
  lost, and by rule 9 nothing that the chair does changes an adjourned meeting's minutes.
- Seen: "Attendance was taken", with no warning and no kept folder. charter.txt became "No charter has
  been adopted.", and both decisions and the adjournment went from minutes.txt and record.json.
- Likewise if the whole folder is replaced: with the program open in a meeting, run
  `mv f old; cp -r old f`. A second copy then starts on `f`, though NOTES.md says that only one can.
  It announces A1 as adopted, and `t` and Enter in the first copy erase that.

**2. A start destroys a working draft that's the only trace of a vote, if the minutes are old or cut short.**
- Input: open a meeting, quit, and keep record.json and minutes.txt. Start, adopt A1, and quit. Put
  both files back, or put back the record and cut minutes.txt to its first 40 bytes. Start.
- Right: working-draft.txt, with "Members serve one year.", is copied to output/kept-1, with the
  warning, as NOTES.md promises when minutes.txt is missing. By rule 8, a start never destroys the
  only copy of a decision.
- Seen: it's rewritten as "Members serve two years.", with no warning and no kept folder.
- The test "whatever is put back, a start keeps the documents just if they'd lose a decision" expects
  this, so it will have to change too.

**3. A blank line that holds a no-break space doesn't end a paragraph.**
- Input: Article 1 is three lines: "Members serve two years.", a lone U+00A0, and "The council meets
  monthly." Text pasted from a web page or an e-mail often has such lines. Adopt the charter.
- Right: two paragraphs. README.md says that a blank line ends one, and NOTES.md that a no-break space
  becomes a plain one.
- Seen: the one paragraph "Members serve two years. The council meets monthly.", and no word from
  `--check`. A proposal's wording is run together in the same way.
- Nor is it a plain space in a heading. With U+00A0 in "## Article 1", `amends: Article 1` is refused
  as naming no article. `adds: Article 1` is accepted, and the charter then has two of that name.

### For the owner to decide
I saw each of these. They follow the written rules, or no rule covers them.
- A substitute that comes back from postponement undoes the amendments adopted meanwhile. The preview
  shows the new text, but neither the screen nor the minutes say that A1 no longer has any effect.
- A word that's there twice isn't always refused. In "The \*council\* and the council pay.",
  `strike: council` silently takes the second. So it does if the first touches an en dash (–).
- An appended paragraph that's amended down to nothing still leaves its break, where an inserted one
  leaves none. Appended to a proposal that changes "two" to "three", it ended a paragraph of the
  charter at "Members serve three".
- `members: Ada, Martin King, Jr., Chen` makes four members, which changes any share of all members.
  `--check` doesn't show the members, so this first appears at attendance.
- A sentence that's wrapped just before "12." is split into two paragraphs of the charter, with no
  warning. Once a meeting has opened, rewrapping it counts as an edit.
- A start that fails for want of a terminal still has the meeting in session receive new proposals,
  which then can't be edited.
- Two messages could puzzle a secretary. A refused quotation shows its paragraph break as
  `\x0a\x0a`. A proposals.txt or output/ that's a link out of the folder is refused with advice to edit
  package.stet.
