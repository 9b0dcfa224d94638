# The Question Before Us
This is a full-screen terminal program for a group that's adopting a charter. The secretary writes
three papers: the draft, the proposals to amend it, and the group's voting rules. The program puts the
proposals in order, shows each with the text as it would then read, and lets the chair take a roll call
by single keys. It sets aside a proposal that an earlier vote has made moot, carries a postponed one to
the next meeting, and writes the charter and the minutes.

## From the papers to a charter
Run these commands at the top of the project. They build the program, put the three papers in a new
folder, and check them.

```sh
stet build
mkdir tmp/club

cat > tmp/club/draft.txt <<'END'
# Our Charter

## Article 1: Terms
Members serve two years.
END

cat > tmp/club/proposals.txt <<'END'
## A1: Shorter terms
amends: Article 1
strike: two years
insert: one year

## A2: Meet halfway
amends: A1
strike: one year
insert: eighteen months
END

cat > tmp/club/rules.txt <<'END'
members: Ada, Bashir, Chen
quorum: at least 2
amendments: more than 1/2
charter: at least 2/3
abstentions: ignored
END

tmp/main --check tmp/club
```

The check prints the questions in the order in which they'll be put. A2 amends A1, so it comes first.

```text
A2 (Meet halfway): In A1, strike “one year” and insert “eighteen months”.
A1 (Shorter terms): In Article 1, strike “two years” and insert “one year”.
The charter as a whole: Adopt the draft, with the amendments made to it, as the charter.
```

Now run `tmp/main tmp/club` to chair the meeting.

1. Press Enter to take attendance, `e` to mark everyone present, and Enter to open the meeting.
2. Press Enter to call the roll on A2, `y` for each of the three members, and Enter to record the vote.
3. Do the same for A1, and then for the charter as a whole.
4. Press `j` and `y` to adjourn, and `q` to quit.

The adopted charter is now in `tmp/club/output/charter.txt`.

```text
# Our Charter

## Article 1: Terms
Members serve eighteen months.
```

Beside it are `minutes.txt`, and `working-draft.txt`, which has the text as amended so far. These three
are the *documents*. They're rewritten after each *step*, which is anything that's minuted, such as a
vote, a postponement or an adjournment. `charter.txt` has no wording until the charter is adopted. Each
step is also saved in the *record*, the folder's `record.json`, so you can quit and carry on later.

For a larger meeting to practise on, copy [example/](example), which has nine members and 13 proposals.

## Chairing a meeting
| When | Keys |
|-|-|
| Between questions | Enter calls the roll, and `c` asks for unanimous consent. Up and Down show other motions, and `p` postpones or `w` withdraws the one on show. `r` moves a further reading, `t` takes attendance, `j` adjourns, `u` undoes the last step and `q` quits. |
| In a roll call | `y` aye, `n` no, `a` abstain, `x` has left. Backspace takes back the latest answer, Enter records and Esc cancels. |
| When asking for consent | `y` adopts the question. If anyone objects, `n` or Esc goes back to it. |
| In attendance | `y` present, `n` absent, `e` everyone. Enter records and Esc cancels. |
| For a long text | Page Up and Page Down |

If nobody opposes the question, press `c` and `y` to adopt it by unanimous consent. That works for any
proposal and for the charter, but not for a further reading. The minutes say that it was consent, and
list who was present. It's refused if an aye from all of them wouldn't carry the question, as can
happen with a majority `of all members`.

An adjournment can't be undone, so undo never reaches an earlier meeting.

## Writing the papers
**draft.txt** has a `# Title`, and then articles, each under a heading like `## Article 2: The Council`.
Proposals name an article by what comes before the colon.

**rules.txt** needs all five of these lines:

    members: Ada, Bashir, Chen, Dara, Emeka
    quorum: at least 3
    amendments: more than 1/2
    charter: at least 2/3 of all members
    abstentions: ignored

A share is `at least` or `more than` a fraction or a whole percentage. A quorum is a number or a share
of the members. A majority is a share of the votes that count, unless it says `of all members`.

| Abstentions | Toward the quorum | In the majority |
|-|-|-|
| `ignored` | count | left out |
| `count as no` | count | against |
| `count as absent` | don't count | left out |

**proposals.txt** has the proposals in any order. `by:` is optional.

    ## A1: Shorter terms
    by: Bashir
    amends: Article 2
    strike: two years
    insert: one year

| To | Write |
|-|-|
| replace or delete words | `amends:`, `strike:` and perhaps `insert:`. If the words occur twice, add `after:` or `before:` |
| insert words | `amends:`, `insert:`, and `after:` or `before:` |
| insert a paragraph | `amends:`, `insert paragraph:`, and `after:` with words that end a paragraph |
| add to the end | `amends:`, and `append:` or `append paragraph:` |
| replace a whole text | `amends:` and `substitute:` |
| remove an article | `removes: Article 3` |
| add an article | `adds: Article 6: Dissolution`, `text:` and perhaps `follows: Article 4` |

`amends:` names an article or another proposal, to any depth. An amendment to a proposal changes the
words that it would put in. In rules.txt and proposals.txt, a value goes on over indented lines, and
a line that starts with `//` in the first column is a comment.

To take a new proposal, even during a meeting, quit, add it to the file and start again. A meeting
that's in session receives it at once. If the proposals change while the program is open, other business
goes on, but the charter can't be put until you start again. The draft, and any proposal that a meeting
has received, can no longer be edited, so use `--check` first.

### Paragraphs, spaces and headings
In the draft and in proposals, lines are joined into paragraphs. A blank line ends a paragraph. A line
starts one if, after any indent, it begins with one of these, a space and more words:

- `-` or `*`
- one or two digits and a full stop, as in `2.`
- round brackets holding one or two digits, one letter, or a numeral made of i, v and x, as in `(12)`,
  `(b)` or `(iv)`

The rule goes only by how a line begins. So `100.`, `a.`, `1)`, `1.2` and `(IV)` start no paragraph,
unless you put a blank line above them. And a sentence that's wrapped just before `12.` or `(a)` is
split there, so wrap it somewhere else. A quotation that crosses paragraphs has to break at the same
places.

Any space that separates words, such as a no-break space (U+00A0), U+202F, U+2003 or U+3000, counts as a
plain one in a blank line, a heading and an article's name, in the draft and in proposals.

A line of an article's text, or of the wording that a proposal puts in, is refused if it begins, after
any indent, with one or more `#` and a space. So is a line that continues `by:` or `adds:`, if it begins
like that or with `##`.

An invisible character can't hide a heading in any of those lines. One is refused if it would be a
heading, or be refused as one, without U+FEFF (the byte order mark), U+200B to U+200D, U+2060 and U+00AD
(the soft hyphen). That list is the limit, so any other invisible character can still hide one. A byte
order mark at the very top of a paper is accepted.

## Limits to watch for
- Articles aren't renumbered, and a reference to one that's been removed isn't flagged. Nested lists
  lose their depth, since indents are dropped.
- A comma splits a member's name, so "Martin King, Jr." is two members. An indented `//` isn't a
  comment, and becomes part of the value above it.
- A word that touches `*` or an en dash (–) isn't found alone, so quote it with all that it touches.
  Straight and curly apostrophes (' and ’) don't match each other.
- Rival insertions at one place can both pass, and the text then has both. A substitute that's adopted
  later overrides the amendments already adopted to its target, without saying so.
- Wording can imitate a heading in the charter, as when a proposal's line is wrapped just after `##`.
- The question on a new article doesn't show its `follows:`. The vote on the charter doesn't warn of
  proposals that are waiting for a later reading, though `--check` lists them.

## Holding a second reading
Business starts in reading 1. A further reading makes the amended text the draft, so all of it is open
again, including words that amendments put in.

1. Settle every proposal, and don't adopt or postpone the charter. If it has failed its vote, a further
   reading is the only business left, at this meeting or a later one.
2. Write the proposals for reading 2 in proposals.txt, below the old ones and with new ids. They quote
   the articles as `output/working-draft.txt` then has them. Leave draft.txt as it is.

       ## B1: Two years after all
       reading: 2
       amends: Article 2
       strike: eighteen months
       insert: two years

3. Run `--check`. It lists `B1: waiting for reading 2` after the questions. Once reading 1's proposals
   are all settled, it also tries B1 on the working draft, and exits with 1 if it doesn't fit.
4. Start the program again. In a meeting with a quorum, press `r` to call the roll on "Take the draft
   to reading 2". That needs an amendment's majority, and may be moved again if it fails.

If it carries, the reading begins at once. The minutes give its text in full, and B1 is received. Added
articles are now like any other, and the names of removed or emptied ones are free. Each reading ends
with its own vote on the charter, or with `r` for the next. Undo takes back the motion like any vote.

A proposal with no `reading:` line is for reading 1, and it can only amend its own reading's articles
and proposals. One for a later reading can be handed in at any time, and edited or deleted while it
waits. A new one for an earlier reading is refused.

## If files are restored or synced
If a start finds minutes or a charter that the record doesn't give, or a working draft that it never
gave, as when an older `record.json` has been put back, it first copies the documents into the first
unused one of `output/kept-1`, `output/kept-2` and so on, and says so. If the copy fails, it doesn't
start.

Editing the draft before the first meeting keeps nothing. The files can't always tell such an edit
from a vote, so if the record is missing or has no meeting, a start goes by the minutes:

- If they're exactly as they were before the first meeting, with just the working draft's title, that
  draft is taken to be from before an edit, and isn't kept. So a vote's last trace is lost if both the
  record and the minutes go back that far.
- If they're missing or in any other state, it's kept, even if it was only from before an edit.

If `record.json` changes while the program is open, or documents arrive that a start would keep, every
step and undo is refused and nothing is written. Quit and start again. In a meeting, a record that's
missing, or is just an earlier stage of the program's own, is saved over.

## What's proved, and what's only tested
`stet prove` proves the rules below for every input, and `stet test --scripts` runs the tests, which
try only some. Each statement in the numbered list is proved, unless it says that it's only tested.

The proofs cover how the meeting decides. These jobs around it are only tested:

- Reading the papers, dividing them into paragraphs and words, linking each proposal to its target and
  its own wording, and having a meeting receive all of its reading's proposals.
- What the screen shows and announces, and what each key does, except where a rule below names the keys.
- Writing the charter, the working draft and the minutes from what was decided, with their headings
  and spacing.
- That undo takes back just the last step. Where a rule below says that something stays as it was, undo
  is the exception, until the meeting is adjourned.
- That older folders still open. The tests have [a folder](test/old_folder) that the program of
  2027-01-07 met in, [one whose charter failed](test/failed_folder) before there were further readings,
  and [one with no-break spaces and swallowed headings](test/pasted_folder).

Here a *vote* is a roll call or a consent, and a proposal's *target* is the article or the proposal that
it amends. A proposal is *open* from when a meeting receives it until it's *settled*, by being adopted,
rejected, withdrawn or set aside. The first six rules are about the current reading, and the proposals
that a meeting has received.

1. **Amendments come first.** No proposal is settled while an amendment to it is open, and once
   settled it stays so. Unless something is postponed, there's a question to put until all are
   settled. The order of rival proposals is only tested.
2. **Nothing passes without the quorum and the majority.** They're compared exactly, by the rules that
   the meeting opened with. A meeting opens only if the papers haven't changed since they were loaded.
   - A roll call adopts the question just when it has the quorum, the majority and at least one aye.
     With a quorum, a roll call of those present on the question is never refused as out of order.
   - Just the members who are present are called. Each answer comes from its own key, and is recorded
     for the member at the cursor. That the screen highlights that member, and keeps the answers from
     one key to the next, is only tested.
   - Consent adopts the question just when those present are both the quorum and its majority, and it
     adopts no other motion. The prompt opens on the question, and only `y` confirms it.
   - A further reading begins just when a roll call of those present gives it the quorum and an
     amendment's majority. That roll call is refused while a proposal is open, if the charter is
     postponed or adopted, or if the proposals have changed since they were loaded. Checking that the
     next reading's proposals fit is only tested.
3. **The charter has only adopted wording.** There's a charter just if the vote on the whole was
   carried. It has each article that has any words left, once. An article has the draft's words and
   those of its adopted amendments, less what was struck, replaced or removed, and no others. An
   amendment to a proposal counts only if that was adopted too. No word is lost, repeated or moved.
   Looking up a quotation gives a place that has just those words, and a new paragraph is inserted only
   where another ends. Refusing a quotation that occurs twice, and where a new article goes, are only
   tested.
4. **We get the text in the preview.** A vote on an amendment to the draft leaves its article as the
   preview had it, whether it's adopted or rejected, and the text "as it stands" was true. A vote on an
   amendment to a proposal does the same for that proposal's preview. No other article changes, and
   only a vote adopts anything. The charter is the working draft that was put as the last question.
   The warning of what a vote would set aside is only tested.
5. **Just what's moot is set aside.** A proposal stays open only while its target stands: the text
   hasn't been removed or replaced, and the words that it strikes or goes next to are still there, side
   by side. (A removal only needs its article not to have been removed, and a new article needs its
   name to be free.) One whose target stands is set aside only if what it amends was withdrawn or set
   aside. Working out which words an insertion goes next to is only tested.
6. **What's postponed comes back at the next meeting.** Opening a meeting brings it all back. No other
   step does, or votes on it. It's always in order to adjourn, and to open the next meeting until the
   charter is adopted.
7. **A step counts only once it's saved.** If the save fails, the business stays where it was. Every
   step is put in the record, and replaying a record takes all its steps or fails.
   The rest is only tested: that record.json reads back, with the draft and the received proposals,
   that a start refuses edits to those, that a late proposal changes no earlier decision, and that a
   vote survives a crash, a power cut or a full disk.
8. **The folder is checked before it's rewritten.** A step or an undo saves over a record only if the
   program already has all the steps that it has just read there. The documents are checked at a start,
   and before each step or undo. That the right ones are then kept, whole, or stop the step, is only
   tested, and so is comparing the record's papers. A file that a sync tool writes in the instant
   between the check and the save can still be lost.
9. **An adjourned meeting is closed.** No key changes or takes back its steps, in the record that the
   program loaded.
10. **Later business leaves the past alone.** A new step changes no earlier step, nor what it decided,
    nor an earlier reading's agenda. That handing in a later reading's proposals changes none of them
    is only tested.
11. **A reading starts from the working draft.** It has the same title, headings and text, in order, and
    no other articles.
12. **A proposal is put only in its own reading.**
13. **Consent does what a roll call would, but the two aren't mixed up.** Either way, the same motions
    are then adopted, and the same are set aside. That the same reasons are given, and the same are
    left postponed, is only tested. A motion stands as adopted by roll call only if the steps have that
    roll call, in which only those present voted. It stands as adopted by consent only if they have
    that consent.
14. **The charter is put only on the proposals that the program started with.** The file is read again
    as the roll call or the consent is recorded. That other business goes on is only tested.

The proofs rely on one check that's made as the program runs. Each order of business is checked to have
every amendment ahead of its target, and within that target's words.

### What the tests try
Generated meetings are compared with a plain model after every move, for where each proposal stands,
both previews of each open one, and the whole text with its headings. They have every kind of
proposal, repeated words, punctuation, late proposals, consent, adjournments, further readings and
undo, and they postpone or withdraw any motion. Some of their roll calls lack a quorum. No move but
undo may change what's already in the minutes, and undo only within its own meeting.

Starts, and steps in a meeting, are tried on generated mixes of older, newer and missing files. So are
two copies that take turns on one folder, and proposals that are handed in at any moment. Each kind of
clause and of misplaced or hidden heading is tried in the draft and in each kind of wording, each kind
of space in blank lines, headings and names, and each opening and closing mark beside a quoted word.

On the example's papers, the previews on the screen are compared with the files after each vote,
generated keys with the saved roll call, generated mixes of consents and roll calls with the minutes,
and `--check` with the questions that are then put. The minutes' wording and the rest of the screen
are tested by examples, and so is a meeting of 40 members on 300 proposals, by roll call and by
consent, and on as many again in a second reading.

## The code
[NOTES.md](NOTES.md) has the rules that any change has to keep, and the finer points of today's behavior.

| In src/ | Its job |
|-|-|
| paper, fields, headings, draft, rules_paper, proposals, words | Reading the papers |
| editions, recorded_editions, names | What older folders need: how their papers were read, and their names' spaces |
| agenda, linking, quotations, ordering, motions | A reading's motions: their targets, their order, and which conflict |
| voting, business, amending, amended_text | Thresholds, where each motion stands, and the text as amended |
| proceedings, record, folder | Meetings and readings as a list of steps, and saving them |
| safekeeping | Whether writing over a file would lose a decision |
| phrases, documents | The sentences, the charter and the minutes |
| app, ballot, view, question_view, calendar, main | The screen and its keys |
| markup, targets, proceedings_spec, proofs/ | For claims only: what amending means, when a target stands, what a step may do, and lemmas |

A module's own tests are beside it. Tests of the whole program are in src/tests/, with a file for each
subject, and share the helpers in src/tests/helpers/. The plain model is src/clerk.tests, which uses none
of the program's code, and src/model.tests compares the two. The scripts in test/ run the built program.
