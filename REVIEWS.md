# Reviews

## 2027-01-08, of bcc9f90
I read all the code, and typed into the built program in a terminal. I tried the edges of the
thresholds with each kind of abstention, stray keys at the prompts, tiny screens, odd punctuation and
Unicode, time zones, links, a record cut short, and files put back before and during a run. I also
ran 400 random folders through 8 sittings each, with late and reordered proposals, undo and further
readings, and restarted after each. None panicked, changed an adjourned meeting's minutes or came back
different. I found no wrong count or order of business.

Size is no trouble. With 1,000 proposals on one article, a consent averages 0.07 s and an undo takes
under 2 s. Amendments 300 deep work, and so does a draft of 100,000 words with 500 members.

### Bugs, worst first
The members are A, B and C, with a quorum of 2. Article 1 is "Members serve two years.", and A1
strikes "two years" and inserts "one year".

**1. A newer record that arrives while the program is open is wiped, with the charter and minutes.**
- Input: open a meeting with everyone present, and quit. In a copy of the folder, adopt A1 and the
  charter, and adjourn. Start the program on the first folder. While it's open, copy the other's files
  over it, as a sync tool or a secretary restoring the right record would. Press `t` and Enter.
- Right: those decisions survive, or the step is refused. By rule 7 an announced decision is never
  lost, and by rule 9 nothing that the chair does changes an adjourned meeting's minutes.
- Seen: "Attendance was taken", with no warning and no kept folder. charter.txt became "No charter has
  been adopted.", and both decisions and the adjournment went from minutes.txt and record.json.
- Likewise if the whole folder is replaced: with the program open in a meeting, run
  `mv f old; cp -r old f`. A second copy then starts on `f`, though NOTES.md says that only one can.
  It announces A1 as adopted, and `t` and Enter in the first copy erase that.

**2. A start destroys a working draft that's the only trace of a vote, if the minutes are old or cut short.**
- Input: open a meeting, quit, and keep record.json and minutes.txt. Start, adopt A1, and quit. Put
  both files back, or put back the record and cut minutes.txt to its first 40 bytes. Start.
- Right: working-draft.txt, with "Members serve one year.", is copied to output/kept-1, with the
  warning, as NOTES.md promises when minutes.txt is missing. By rule 8, a start never destroys the
  only copy of a decision.
- Seen: it's rewritten as "Members serve two years.", with no warning and no kept folder.
- The test "whatever is put back, a start keeps the documents just if they'd lose a decision" expects
  this, so it will have to change too.

**3. A blank line that holds a no-break space doesn't end a paragraph.**
- Input: Article 1 is three lines: "Members serve two years.", a lone U+00A0, and "The council meets
  monthly." Text pasted from a web page or an e-mail often has such lines. Adopt the charter.
- Right: two paragraphs. README.md says that a blank line ends one, and NOTES.md that a no-break space
  becomes a plain one.
- Seen: the one paragraph "Members serve two years. The council meets monthly.", and no word from
  `--check`. A proposal's wording is run together in the same way.
- Nor is it a plain space in a heading. With U+00A0 in "## Article 1", `amends: Article 1` is refused
  as naming no article. `adds: Article 1` is accepted, and the charter then has two of that name.

### For the owner to decide
I saw each of these. They follow the written rules, or no rule covers them.
- A substitute that comes back from postponement undoes the amendments adopted meanwhile. The preview
  shows the new text, but neither the screen nor the minutes say that A1 no longer has any effect.
- A word that's there twice isn't always refused. In "The \*council\* and the council pay.",
  `strike: council` silently takes the second. So it does if the first touches an en dash (–).
- An appended paragraph that's amended down to nothing still leaves its break, where an inserted one
  leaves none. Appended to a proposal that changes "two" to "three", it ended a paragraph of the
  charter at "Members serve three".
- `members: Ada, Martin King, Jr., Chen` makes four members, which changes any share of all members.
  `--check` doesn't show the members, so this first appears at attendance.
- A sentence that's wrapped just before "12." is split into two paragraphs of the charter, with no
  warning. Once a meeting has opened, rewrapping it counts as an edit.
- A start that fails for want of a terminal still has the meeting in session receive new proposals,
  which then can't be edited.
- Two messages could puzzle a secretary. A refused quotation shows its paragraph break as
  `\x0a\x0a`. A proposals.txt or output/ that's a link out of the folder is refused with advice to edit
  package.stet.

## 2027-01-08, a second review, of 7d19267
The code is the same, so the three bugs above are still open. I read the program, and looked where that
review didn't: the mouse, pasted text, Alt and Ctrl keys, paging, long URLs and Chinese text, signals
in a roll call, pipes, other encodings, invisible characters, joined files, linked documents, and a
charter that's fed back in as a draft. I found no wrong count, lost vote or panic.

For rule 10, I built 09a1e06 and 45013b2, had them chair random folders, and opened each in today's
program after every sitting. Of 1,507 starts, all but three gave the same documents and no kept
folder. In those three the first opening had been undone, so the draft was read afresh, as NOTES.md says.

With 30,000 words, 300 proposals and 21 readings, a start or an undo takes about a second. So does a
start with minutes.txt lost, after 200 more meetings.

### Bugs, worst first
The members are A, B and C, with a quorum of 2, and everything is adopted by consent.

**1. An invisible character before a heading makes that article part of the one above, and it can be
lost with it.**
- Input: join two files that each begin with a byte order mark (U+FEFF), as some Windows editors save
  them. The program accepts that mark at the top of a paper.

      printf '\xef\xbb\xbf# C\n## Article 1\nMembers serve two years.\n' > one.txt
      printf '\xef\xbb\xbf## Article 2\nDues are ten coins.\n' > two.txt
      cat one.txt two.txt > draft.txt

  A1 has `amends: Article 1` and `substitute: Members serve one year.` Adopt it and the charter.
- Right: the charter has Article 2, or draft.txt is refused at line 4. In an editor that line looks like
  any other heading, and README.md says that a heading is refused as wording, after any indent. The owner
  called a swallowed heading a fault in the ticket of a931458 (fault 4).
- Seen: `--check` exits with 0. The charter has only Article 1, and the minutes never mention the dues.
  The one sign before the vote is the stray "## Article 2" under "As it stands". If A1 just changes
  "two years" to "one year", the charter reads "Members serve one year. ## Article 2 Dues are ten coins."
  Once a meeting has been adjourned, deleting the mark is refused as an edit.
- A zero-width space (U+200B), a word joiner (U+2060) or a soft hyphen before the "##" does the same.

**2. A proposal can still pass off its wording as an article, by wrapping the line after "##".**
- Input: with Articles 1 and 2 as above, but no marks, adopt this and the charter:

      ## A1: Sly
      amends: Article 1
      append paragraph: ##
        Article 9: Fake

        The founder may veto.

- Right: it's refused, as the same words on one line are. The owner named this very result in fault 4:
  "`append paragraph: ## Article 9: Fake` looked like an article in the charter."
- Seen: `--check` exits with 0, and charter.txt has the line "## Article 9: Fake" between Articles 1 and
  2. Used as another folder's draft, that charter has an Article 9, which was never moved as an article.
- The same line gets in by `append paragraph: See ## Article 9: Fake` and an amendment that strikes
  "See". `append paragraph: ##Article 9: Fake` is accepted too, though a draft takes that for a heading.
- Each of these keeps to the letter of README.md's rule, and the question does show the "##". It's
  unlikely to happen by accident.

### For the owner to decide
I saw each of these. They follow the written rules, or no rule covers them.
- The charter can be adopted over proposals that nobody was told of. One that's added to the file while
  the program is open is listed by `--check` as a question to come, but the chair goes on to the charter
  with no warning, though opening a meeting and `r` both look for such changes. After the adjournment,
  the folder is refused until that proposal is deleted.
- Nor does the vote on the charter warn that proposals are waiting for reading 2. They never reach the
  screen or the minutes, and `--check` still says "waiting for reading 2" once the charter is adopted.
- Where a new article goes (`follows:`) isn't in the question, its preview, `--check` or its minutes. The
  members first see its place in the whole text.
- Comments can change wording and membership. Putting `//` before just the first line of a field hands its
  other lines to the field above. An indented `// note` is wording. In a list of members, an indented
  `// Chen, resigned` is two members.
- In attendance, a key too many changes the last member's answer: `y`, `y`, `n`, `y` opens the meeting
  with all three present. A roll call guards against this.
- The same insertion, handed in twice, is put twice, and can give "Members never never serve".
- If an article's last paragraph is struck, an `append:` becomes a paragraph of its own, though NOTES.md
  says that it runs on from its neighbour.
- Text that reads alike can count as different. `adds: article 2` is accepted beside Article 2. With
  "café" in an article twice, once with a combining accent, `strike: café` silently takes one.
- If the documents are symbolic links to files elsewhere in the folder, meetings work. But a start that has
  to keep them is refused with "access is denied". Nothing is lost.
