# The Question Before Us
A full-screen terminal program for the chair of a meeting that's adopting a charter. It puts the
amendments in order, shows each with the text as it would then read, and takes a roll call by single
keys. It sets aside what's moot, carries what's postponed to the next meeting, and writes the charter
and the minutes.

    stet build
    cp -r example tmp/meeting
    tmp/main --check tmp/meeting    # checks the papers, and prints the questions to come
    tmp/main tmp/meeting            # chairs the meeting

Press Enter, `e` and Enter to open a meeting with everyone present. Then press Enter to call the
roll, `y` for each member, and Enter to record the result.

If nobody opposes the question, press `c` and `y` to adopt it by unanimous consent. That works for any
proposal and for the charter, but not for a further reading. The minutes say that it was consent, and
list who was present. It's refused if an aye from all of them wouldn't carry the question, as can
happen with a majority `of all members`.

| When | Keys |
|-|-|
| Between questions | Enter calls the roll, and `c` asks for unanimous consent. Up and Down show other motions, and `p` postpones or `w` withdraws the one on show. `r` moves a further reading, `t` takes attendance, `j` adjourns, `u` undoes the last step and `q` quits. |
| In a roll call | `y` aye, `n` no, `a` abstain, `x` has left. Backspace takes back the latest answer, Enter records and Esc cancels. |
| When asking for consent | `y` adopts the question. If anyone objects, `n` or Esc goes back to it. |
| In attendance | `y` present, `n` absent, `e` everyone. Enter records and Esc cancels. |
| For a long text | Page Up and Page Down |

An adjournment can't be undone, so undo never reaches an earlier meeting.

Each step is saved in the folder's `record.json`, so you can quit and carry on later. The folder's
`output/` has `charter.txt`, `working-draft.txt` and `minutes.txt`, which are rewritten at each step.
`charter.txt` has no wording until the last question, on the whole charter, is adopted.

If a start finds minutes or a charter that the record doesn't give, as when an older `record.json`
has been put back, it first copies the documents into the first unused one of `output/kept-1`,
`output/kept-2` and so on, and says so. If the copy fails, it doesn't start.

## The papers
The secretary puts three text files in a folder, as in [example/](example).

**draft.txt** has a `# Title`, and then articles, each under a heading like `## Article 2: The Council`.
Proposals name an article by what comes before the colon.

In the draft and in proposals, lines are joined into paragraphs. A blank line ends a paragraph. A line
starts one if, after any indent, it begins with one of these, a space and more words:

- `-` or `*`
- one or two digits and a full stop, as in `2.`
- round brackets holding one or two digits, one letter, or a numeral made of i, v and x, as in `(12)`,
  `(b)` or `(iv)`

The rule goes only by how a line begins. So `100.`, `a.`, `1)`, `1.2` and `(IV)` start no paragraph,
unless you put a blank line above them. And a sentence that's wrapped just before `12.` or `(a)` is
split there, so wrap it somewhere else. A quotation that crosses paragraphs has to break at the same
places.

A line of an article's text, or of the wording that a proposal puts in, is refused if it begins, after
any indent, with one or more `#` and a space.

**rules.txt** needs all five of these lines:

    members: Ada, Bashir, Chen, Dara, Emeka
    quorum: at least 3
    amendments: more than 1/2
    charter: at least 2/3 of all members
    abstentions: ignored

A share is `at least` or `more than` a fraction or a whole percentage. A quorum is a number or a share
of the members. A majority is a share of the votes that count, unless it says `of all members`.

| Abstentions | Toward the quorum | In the majority |
|-|-|-|
| `ignored` | count | left out |
| `count as no` | count | against |
| `count as absent` | don't count | left out |

**proposals.txt** has the proposals in any order. `by:` is optional.

    ## A1: Shorter terms
    by: Bashir
    amends: Article 2
    strike: two years
    insert: one year

| To | Write |
|-|-|
| replace or delete words | `amends:`, `strike:` and perhaps `insert:`. If the words occur twice, add `after:` or `before:` |
| insert words | `amends:`, `insert:`, and `after:` or `before:` |
| insert a paragraph | `amends:`, `insert paragraph:`, and `after:` with words that end a paragraph |
| add to the end | `amends:`, and `append:` or `append paragraph:` |
| replace a whole text | `amends:` and `substitute:` |
| remove an article | `removes: Article 3` |
| add an article | `adds: Article 6: Dissolution`, `text:` and perhaps `follows: Article 4` |

`amends:` names an article or another proposal, to any depth. An amendment to a proposal changes the
words that it would put in. In rules.txt and proposals.txt, a value goes on over indented lines, and
a line that starts with `//` in the first column is a comment.

To take a new proposal, even during a meeting, quit, add it to the file and start again. A meeting
that's in session receives it at once. The draft, and any proposal that a meeting has received, can no
longer be edited, so use `--check` first.

## Holding a second reading
Business starts in reading 1. A further reading makes the amended text the draft, so all of it is open
again, including words that amendments put in.

1. Settle every proposal, and don't adopt or postpone the charter. If it has failed its vote, a further
   reading is the only business left, at this meeting or a later one.
2. Write the proposals for reading 2 in proposals.txt, below the old ones and with new ids. They quote
   the articles as `output/working-draft.txt` then has them. Leave draft.txt as it is.

       ## B1: Two years after all
       reading: 2
       amends: Article 2
       strike: eighteen months
       insert: two years

3. Run `--check`. It lists `B1: waiting for reading 2` after the questions. Once reading 1's proposals
   are all settled, it also tries B1 on the working draft, and exits with 1 if it doesn't fit.
4. Start the program again. In a meeting with a quorum, press `r` to call the roll on "Take the draft
   to reading 2". That needs an amendment's majority, and may be moved again if it fails.

If it carries, the reading begins at once. The minutes give its text in full, and B1 is received. Added
articles are now like any other, and the names of removed or emptied ones are free. Each reading ends
with its own vote on the charter, or with `r` for the next. Undo takes back the motion like any vote.

A proposal with no `reading:` line is for reading 1, and it can only amend its own reading's articles
and proposals. One for a later reading can be handed in at any time, and edited or deleted while it
waits. A new one for an earlier reading is refused.

## What's proved
The numbers are those of the rules in NOTES.md. Each says where its proof stops. They're about the
proposals that a meeting has received. That it receives all of its reading's is only tested. In 1 to 6,
the draft, the proposals and the vote on the charter are those of the current reading. In 3 to 7, a
vote may be a roll call or a consent.

1. No proposal is settled while an amendment to it is left open, and a settled one never changes.
   Unless something is postponed, there's a question to put until all are settled. Undo starts again
   from the earlier steps. That it takes back just the last is only tested, as is the order of rivals.
2. A roll call adopts its question exactly when it has the quorum, the majority and at least one aye,
   in exact arithmetic, by the rules that its own meeting opened with. Whatever is adopted has a
   consent among the steps, or such a roll call, in which only those present voted. With a quorum, a
   proper roll call is never refused as out of order. Just the members who are present are called. A
   vote is cast only for its own key, changes only the answer at the cursor, and is recorded as that
   member's. A meeting opens only on the papers as they've just been loaded again. Reading rules.txt,
   the keys for attendance, and that the screen highlights the member at the cursor and keeps the
   ballot from key to key, are only tested.

   A consent to the question is accepted exactly when those present are both the quorum and its
   majority, and one to any other motion is refused. The prompt opens on the question, and only `y`
   confirms it, for the motion on show. That `c` brings up the prompt whenever it should, and that the
   wording stays in view, are only tested.

   A further reading begins exactly when a roll call on it is recorded that has the quorum and an
   amendment's majority. Only those present vote in it. None is recorded while a proposal is open, or
   the charter is postponed or adopted, or until the proposals have been read again and found
   unchanged. Whether the next reading's proposals fit, and the text on show for that vote, are only
   tested.
3. There's a charter just if the vote on the whole was carried. It has each article that has any words
   left, once and in the agenda's order. An article has the words of the draft, and of each proposal
   that was adopted along with all that it amends, less those that were struck, replaced or removed.
   Each is there once and in order, an amendment's words are at the place that it names, and there
   are no others. Looking up a quotation gives a place that has just those words, and for an
   inserted paragraph, one at the end of a paragraph. Reading the papers, dividing text into
   paragraphs and words, refusing a quotation that occurs twice, the rest of linking a proposal to
   its target, where a new article goes, the headings, the spacing and writing the file are only
   tested.
4. A vote on an amendment to the draft leaves its article as the preview had it for that outcome, and
   the text "as it stands" was true. A vote on an amendment to a proposal does the same for that
   proposal's preview. No other article changes, and no step but a vote adopts anything. The charter
   is the working draft that was put as the last question. Drawing those texts on the screen, and
   the warning of what a vote would set aside, are only tested.
5. Every open proposal's target stands: its text hasn't been removed or replaced, and the words that
   it strikes or goes next to are still there, side by side. (A removal only needs its article not to
   have been removed, and a new article needs its name to be free.) A proposal whose target stands is
   set aside only if what it amends was withdrawn or set aside. Working out which words an insertion
   goes next to is only tested.
6. Opening a meeting makes all that's postponed pending again. No other step does, or votes on it. A
   meeting can always be adjourned, and the next one opened, until the charter is adopted.
7. The proceedings on the screen are those that were loaded, or have been saved since. The record
   has every step, and replaying it takes them all or fails. Its checks refuse a changed draft, and
   keep the received proposals as they were. That loading makes those checks, that the file reads
   back, that a late proposal changes no earlier decision, and that an announced vote survives a
   crash, a power cut or a full disk, are only tested.
8. No document is written until the check for what the record lacks has run to its end. That the
   check keeps the right documents, whole, whatever fails, is only tested.
9. No key changes or takes back the steps of a meeting that was adjourned. That the same steps give
   the same minutes is only tested.
10. This is only tested, on [a folder](test/old_folder) that the program of 2027-01-07 met in, and on
    [one whose charter failed](test/failed_folder) before there were further readings.
11. A new reading's draft has the working draft's title, and each of its articles' heading and text, in
    order, and no others. That this text reads the same once it's divided into words again is only
    tested.
12. A reading's agenda has only proposals for that reading, and a vote on a proposal is always on the
    current agenda. Reading the `reading:` line is only tested.
13. Taking a step changes no earlier step, nor what it decided, nor an earlier reading's agenda. That
    those give the same minutes, and that handing in a later reading's proposals changes none of them,
    are only tested.
14. Whether a consent or a roll call adopts the question, the same motions are then adopted, and so
    make up the text as in 3, and the same are set aside. That the same reasons are given for setting
    them aside, and that the same are left postponed, are only tested.
15. A motion stands as adopted by roll call only if the steps have that roll call, and by consent only
    if they have that consent. Writing the minutes from those steps is only tested.

## What's only tested, or checked as it runs
The agenda is checked as it's made, to have each amendment ahead of its target and within that
target's words. The proofs rely on that check.

Generated meetings are compared with a plain model after every move, for where each proposal stands,
both previews of each open one, and the whole text with its headings. They have every kind of
proposal, repeated words, punctuation, late proposals, consent, adjournments, further readings and
undo, and they postpone or withdraw any motion. Some of their roll calls lack a quorum. No move but
undo may change what's already in the minutes, and undo only within its own meeting.

Starts are tried on generated mixes of older, newer and missing files. Each kind of clause and of
misplaced heading is tried in the draft and in each kind of wording, and each opening and closing mark
beside a quoted word.

On the example's papers, the previews on the screen are compared with the files after each vote,
generated keys with the saved roll call, generated mixes of consents and roll calls with the minutes,
and `--check` with the questions that are then put. The minutes' wording and the rest of the screen
are tested by examples, and so is a meeting of 40 members on 300 proposals, by roll call and by
consent, and on as many again in a second reading.

## The code
| In src/ | |
|-|-|
| paper, fields, draft, rules_paper, proposals, words | Reading the papers |
| agenda, motions | A reading's order of business, and which motions conflict |
| voting, business, amending, reading | Thresholds, where each motion stands, and how the text reads |
| markup, targets, proofs/ | For claims only: what amending means, when a target stands, and lemmas |
| proceedings, record, folder | Meetings and readings as a list of steps, and saving them |
| phrases, documents | The sentences, the charter and the minutes |
| app, ballot, view, question_view, calendar, main | The screen and its keys |
