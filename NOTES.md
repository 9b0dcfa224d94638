# Notes

## Rules that must always hold
1. An amendment is settled before the proposal that it amends.
2. Nothing passes without our quorum and our majority, compared exactly, with abstentions counted
   as we specified.
3. The final charter contains only wording that we adopted.
4. The text that we're shown when we vote is the text that we get.
5. We never vote on a proposal whose target has vanished, and no other proposal is set aside.
6. A postponed proposal comes back at the next meeting, and not before.
7. A decision that the screen has announced is never lost, undo apart, and editing our papers can't
   change it.
8. Neither starting the program nor anything that the chair does, undo apart, destroys the only copy
   of a decision. We accept the gap that README.md describes, when both the record and the minutes go
   back to before the first meeting.
9. What's over stays as it was. Nothing that the chair does changes the minutes of an adjourned
   meeting, and no proposal or vote of a later reading changes an earlier one's decisions or minutes.
10. A folder that the program of 2027-01-07, or a later one, has met in still opens, with the same
    charter and minutes. Nothing is owed to earlier builds.
11. A reading starts from exactly the text that the one before it left: the same headings, words and
    paragraphs, in the same order.
12. No proposal is put in any reading but its own.
13. Consent changes the text, and sets proposals aside, just as a roll call would. But the minutes
    never show a roll call that wasn't taken, and never show one that was taken as consent.
14. The charter is never adopted while the file has a proposal for this reading that the meeting hasn't
    received.

## Other rules
A vote is a roll call or a unanimous consent.

### Meetings
- A meeting keeps the rules that it opened with. Changes to rules.txt apply from the next one.
- Without a quorum, the chair can only take attendance, adjourn or undo. A roll call that turns out
  to lack one is minuted, and its question stays open.
- The chair has no casting vote, so a tie fails "more than 1/2".
- If the chair is looking at another motion, `c` goes back to the question and asks about that. The
  question stays on show until the chair answers.
- The minutes of a vote list any who are absent.
- It takes no vote to postpone or withdraw. The chair records either one, and needs only a quorum.
- A proposal's open amendments are postponed with it, and set aside if it's withdrawn or moot. A
  postponed amendment holds up what it amends, and so the vote on the charter.
- The draft's own wording is adopted only by the vote on the whole charter. Articles get no votes of
  their own.
- Short of an adjournment, undo goes back any number of steps, even past the charter's adoption or the
  meeting's opening, and leaves no trace in the minutes.
- Quitting doesn't adjourn. A roll call that hasn't been recorded is dropped.
- A further reading can begin with no proposals, and even with no articles. The motion for it is refused
  if one of its proposals doesn't fit the working draft.

### The order of business, and what's moot
- Business goes through the charter from the top. For one target, the proposal that goes furthest
  comes first, since it may make the others moot: removals, substitutes, changes of words (in the
  order of the text, the widest first) and then new paragraphs. Ties go as handed in.
- A removal displaces every other amendment to its article, and a substitute all but a removal. A
  change of words displaces those that strike, or insert next to, a word that it struck, and those
  whose words it has split. An insertion that's amended down to nothing splits none. A new article
  displaces another of the same name, even if it's adopted with no words. Being postponed doesn't
  save a proposal from any of these.
- An insertion, of words or of a paragraph, isn't moot while the one word or mark next to it stands.
  Other words that are quoted just to find the place needn't. So one that goes after "ten coins." is
  still put when just the full stop is left.
- An article whose words have all been struck is left out of the text, but is still a target until the
  reading ends. A proposal to add to it, substitute for it or remove it is put, and an addition then
  becomes the whole article.

### The amended text
- A proposal quotes another as that was first written, and an article as the reading began. So it
  can't amend words that an amendment put in during the same reading.
- A removal overrides the changes already made to its article, as a substitute does. But a substitute
  can't replace words that another substitute or a new article brought in the same reading.
- Wording from `insert:` or `append:` makes no paragraph break of its own, even if it begins as a clause
  does. It runs on from its neighbour, unless a break is left between them. So if all the words of an
  article's last paragraph are struck, what's appended is a paragraph in its place.
- If an inserted paragraph ends a proposal that goes in mid-paragraph, the words after that proposal
  start another paragraph. One that's amended down to nothing leaves no break, though an appended
  paragraph does.
- Words that are put in at one place come in this order, whenever they were adopted: a replacement,
  those placed by `after:`, those placed only by `before:` or appended, and new paragraphs. Ties go as
  handed in.
- Headings can't be amended.

### The papers
- In the list of members, a line break ends a name, as a comma does.
- Only "##" in the first column begins an article. A quotation may begin as a heading does.
- Quotations match whole words, with their case. A dash (—) separates words, and a hyphen or a slash
  doesn't. Line breaks and extra spaces don't count, and a no-break space becomes a plain one.
- A new proposal is refused, when the papers are loaded, if it amends one that's settled, or if its
  reading's vote on the charter has been taken.
- Of a proposal for a later reading, a start checks only its form, and that its id isn't "Final" or
  another proposal's. An id that's an article's name is refused only when the proposal is tried on its
  own reading's draft, since the name may be free by then.

### Files that change
- If the papers or the record have changed under the program, it has to be started again to open a
  meeting, even if the record is only missing or older.
- A change to any reading's proposals stops a vote on the charter or on a further reading, even during
  its roll call, which is then dropped. Comments, rewrapped lines and the other papers don't count.
- A record that arrives is an earlier stage of ours only if ours still has all of its steps, on the
  same papers. So one that's damaged, or has a step that we've undone, stops every step for as long as
  it's there.
- If record.json is missing, and output/ has a meeting's minutes or a charter, the folder is refused.
  To start afresh, remove both.
- If a document can't be read, the program warns and goes on, but writes none until it can check
  them, and then keeps them if a start would. If another shows that they have to be kept, it refuses
  to start.
- Only one copy of the program can start on a folder, unless the whole folder is replaced. Then a step
  in either copy stops the other.

### Older folders
- A draft or a proposal that a meeting has received is always read as it was then. In one that the
  program of 2027-01-07 received, only a blank line or "- " starts a paragraph, and a line like
  "# Part II" is wording.
- What no meeting has received is read by today's rules, and has to be mended if they refuse it.
  Undoing a meeting's opening, or the motion for a reading, frees what it received to be read afresh,
  which may take a restart.
- The exception is a new proposal's quotations, which are read as its target was. From reading 2 on,
  articles are quoted by today's rules, and their paragraphs stay as they were.
- A name that an older build received keeps any no-break space, but a new proposal can name it, or
  rival it, with any space. If two such names differ only in their spaces, it means the one that it
  spells exactly, or else the plain one, or else the first.
