# The Question Before Us
A full-screen terminal program for the chair of a meeting that's adopting a charter. It puts the
amendments in order, shows each with the text as it would then read, and takes a roll call by single
keys. It sets aside what's moot, carries what's postponed to the next meeting, and writes the charter
and the minutes.

    stet build
    cp -r example tmp/meeting
    tmp/main --check tmp/meeting    # checks the papers, and prints the questions to come
    tmp/main tmp/meeting            # chairs the meeting

Press Enter, `e` and Enter to open a meeting with everyone present. Then press Enter to call the
roll, `y` for each member, and Enter to record the result.

| When | Keys |
|-|-|
| Between questions | Enter calls the roll. Up and Down show other motions, and `p` postpones or `w` withdraws the one on show. `t` takes attendance, `j` adjourns, `u` undoes the last step and `q` quits. |
| In a roll call | `y` aye, `n` no, `a` abstain, `x` has left. Backspace takes back an answer, Enter records and Esc cancels. |
| In attendance | `y` present, `n` absent, `e` everyone. Enter records and Esc cancels. |
| For a long text | Page Up and Page Down |

Each step is saved in the folder's `record.json`, so you can quit and carry on later. The folder's
`output/` has `charter.txt`, `working-draft.txt` and `minutes.txt`, which are rewritten at each step.
`charter.txt` has no wording until the last question, on the whole charter, is adopted.

## The papers
The secretary puts three text files in a folder, as in [example/](example).

**draft.txt** has a `# Title`, and then articles, each under a heading like `## Article 2: The Council`.
Proposals name an article by what comes before the colon.

**rules.txt** needs all five of these lines:

    members: Ada, Bashir, Chen, Dara, Emeka
    quorum: at least 3
    amendments: more than 1/2
    charter: at least 2/3 of all members
    abstentions: ignored

A share is `at least` or `more than` a fraction or a whole percentage. A quorum is a number or a share
of the members. A majority is a share of the votes that count, unless it says `of all members`.

| Abstentions | Toward the quorum | In the majority |
|-|-|-|
| `ignored` | count | left out |
| `count as no` | count | against |
| `count as absent` | don't count | left out |

**proposals.txt** has the proposals in any order. `by:` is optional.

    ## A1: Shorter terms
    by: Bashir
    amends: Article 2
    strike: two years
    insert: one year

| To | Write |
|-|-|
| replace or delete words | `amends:`, `strike:` and perhaps `insert:`. If the words occur twice, add `after:` or `before:` |
| insert words | `amends:`, `insert:`, and `after:` or `before:` |
| add to the end | `amends:`, and `append:` or `append paragraph:` |
| replace a whole text | `amends:` and `substitute:` |
| remove an article | `removes: Article 3` |
| add an article | `adds: Article 6: Dissolution`, `text:` and perhaps `follows: Article 4` |

`amends:` names an article or another proposal, to any depth. An amendment to a proposal changes the
words that it would put in. In rules.txt and proposals.txt, a value goes on over indented lines, and
a line that starts with `//` in the first column is a comment.

To take a new proposal, even during a meeting, quit, add it to the file and start again. The draft,
and any proposal that a meeting has received, can no longer be edited, so use `--check` first.

## What's proved
- No proposal is settled while an amendment to it is left open, and a settled one never changes
  (undo starts again from the earlier steps). Unless something is postponed, there's a question to
  put until all are settled.
- A question is adopted exactly when its roll call has the quorum, the majority and at least one aye,
  in exact arithmetic and with abstentions counted by the rules. Reading rules.txt, and turning the
  chair's keys into a roll under that meeting's rules, are only tested.
- There's a charter only if the vote on the whole was carried. Each word of its articles is from the
  draft, or from a proposal that was adopted along with all that it amends. That the words are in the
  right order, that struck ones are gone and that no others are missing is only tested, and so are
  the headings and writing the file.
- A proposal that an adopted one displaces doesn't stay open. Nothing is set aside unless it was
  displaced, or what it amends was withdrawn or set aside. No two adopted amendments strike the same
  quoted word. Beyond that, which proposals displace which is only tested.
- A postponed proposal can't be voted on until business is resumed, and then it's pending again.
  That this happens just when the next meeting opens is only tested.

## What's only tested, or checked as it runs
The agenda is checked as it's made, to have each amendment ahead of its target. Generated meetings are
compared with a plain model that edits the text in place, for what's moot, each preview and the final
text. The screen, the minutes, the refusal of edited papers, and keeping each announced vote through a
crash, a power cut or a full disk are tested. So is a meeting of 40 members on 300 proposals.

## The code
| In src/ | |
|-|-|
| paper, fields, draft, rules_paper, proposals, words | Reading the papers |
| agenda, motions | The order of business, and what displaces what |
| voting, business, reading | The proved rules: thresholds, where each motion stands, and how the text reads |
| proceedings, record, folder | Meetings as a list of steps, and saving them |
| phrases, documents | The sentences, the charter and the minutes |
| app, ballot, view, question_view, calendar, main | The screen and its keys |
