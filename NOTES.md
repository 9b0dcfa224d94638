# Notes

## Open questions about the spec
- Is one gap in rule 8 acceptable? If the record and the minutes are both from before the first meeting,
  a working draft with a vote in it looks like one from before an edit of the draft, and isn't kept.
  Keeping it would mean a kept folder for every such edit.

## Rules that must always hold
1. An amendment is settled before the proposal that it amends.
2. Nothing passes without our quorum and our majority, compared exactly, with abstentions counted
   as we specified.
3. The final charter contains only wording that we adopted.
4. The text that we're shown when we vote is the text that we get.
5. We never vote on a proposal whose target has vanished, and no other proposal is set aside.
6. A postponed proposal comes back at the next meeting, and not before.
7. A decision that the screen has announced is never lost, and editing our papers can't change it.
8. Neither starting the program nor anything that the chair does, undo apart, destroys the only copy
   of a decision.
9. Nothing that the chair does changes the minutes of an adjourned meeting.
10. A folder that the program of 2027-01-07, or a later one, has met in still opens, with the same
    charter and minutes. Nothing is owed to earlier builds.
11. A reading starts from exactly the text that the one before it left: the same headings, words and
    paragraphs, in the same order.
12. No proposal is put in any reading but its own.
13. No proposal or vote of a later reading changes an earlier reading's decisions, or their minutes.
14. A question adopted by consent changes the text, and sets proposals aside, just as if a roll call
    had adopted it.
15. The minutes never show a roll call that wasn't taken, and never show one that was taken as consent.
16. The charter is never adopted while the file has a proposal for this reading that the meeting hasn't
    received.

## Other rules
- Unanimous consent counts as a vote wherever these rules speak of one, except on the motion for a
  further reading. By rule 2, it's refused unless the question would pass with an aye from everyone
  present. So with a majority "of all members", a quorum may not be enough.
- If the chair is looking at another motion, `c` goes back to the question and asks about that. The
  question stays on show until the chair answers.
- The minutes of a consent list any who are absent, as those of a roll call do.
- The draft's own wording is adopted only by a last vote on the whole charter, as amended. Articles
  get no votes of their own. If that vote fails, there is no charter, and the only business left, at
  that meeting or a later one, is the motion for a further reading.
- That motion needs the quorum and an amendment's majority, and may be moved again if it fails. It's
  refused while anything of this reading is postponed or a proposal is pending, once the charter is
  adopted, and if a proposal for the next reading doesn't fit the working draft.
- It's also refused if the proposals have changed since the program started, even during its roll
  call, which is then dropped. So is a vote on the charter, even if the change is to a later reading's
  proposals. Comments, rewrapped lines and the other papers don't count.
- A proposal for a later reading waits, and can be edited or deleted. A start checks only its form, and
  that its id isn't "Final" or another proposal's. An id that's an article's name is refused only when
  the proposal is tried on its own reading's draft, since the name may be free by then.
- A further reading can begin with no proposals, and even with no articles.
- It takes no vote to postpone or withdraw. The chair records either one, and needs only a quorum.
- Undo stops at an adjournment. Short of that, it goes back any number of steps, even past the
  charter's adoption or the meeting's opening, and leaves no trace in the minutes. That's the one
  exception to rule 7.
- A proposal quotes another as that was first written, and an article as the reading began. So it
  can't amend words that an amendment put in during the same reading. A substitute for the whole
  article can replace such words, unless it was a substitute or a new article that brought them.
- An article whose words have all been struck is still a target, until the reading ends. A proposal to
  add to it, substitute for it or remove it is put, and an addition then becomes the whole article. A
  new article that's adopted with no words still displaces its rivals.
- An insertion isn't moot while the one word or mark next to it stands. One that goes after "ten
  coins." is still put when just the full stop is left.
- Wording from `insert:` or `append:` runs on from its neighbour, even if it begins as a clause does.
- An inserted paragraph is moot when an insertion after the same words would be. If it ends a proposal
  that goes in mid-paragraph, the words after that proposal start another paragraph. One that's
  amended down to nothing leaves no break.
- Business goes through the charter from the top. For one target, the proposal that goes furthest
  comes first, since it may make the others moot: removals, substitutes, changes of words (in reading
  order, the widest first) and then new paragraphs. Ties go as handed in.
- A removal displaces every other amendment to its article, and a substitute all but a removal. A
  change of words displaces those that strike, or insert next to, a word that it struck, and those
  whose words it has split. An insertion that's amended down to nothing splits none. Other words
  that are quoted just to find the place needn't still stand. A new article displaces another of the
  same name.
- Words that are put in at one place read in this order, whenever they were adopted: a replacement,
  those placed by `after:`, those placed only by `before:` or appended, and new paragraphs. Ties go as
  handed in.
- A proposal can be made moot while it's postponed. A substitute or a removal that's adopted later
  overrides the changes already made to its target.
- A proposal's open amendments are postponed with it, and set aside if it's withdrawn or moot. A
  postponed amendment holds up what it amends, and so the vote on the charter.
- A new amendment to a proposal that's already settled is refused when the papers are loaded. So is a
  new proposal for an earlier reading, or for one whose vote on the charter has been taken.
- Without a quorum, the chair can only take attendance, adjourn or undo. A roll call that turns out
  to lack one is minuted, and its question stays open.
- The chair has no casting vote, so a tie fails "more than 1/2".
- A meeting keeps the rules that it opened with. Changes to rules.txt apply from the next one. If
  the papers or the record have changed under the program, it has to be started again to open a
  meeting, even if the record is only missing or older.
- Quitting doesn't adjourn. A roll call that hasn't been recorded is dropped.
- In the list of members, a comma or a line break always ends a name.
- Only "##" in the first column begins an article. A quotation may begin as a heading does.
- Quotations match whole words, with their case. A dash (—) separates words, and a hyphen or a slash
  doesn't. Line breaks and extra spaces don't count, and a no-break space becomes a plain one.
- What no meeting has received, such as a proposal that waits for a later reading, is read by today's
  rules, even in an older folder. It has to be mended if they refuse it.
- A draft or a proposal that a meeting has received is always read as it was then. In one that the
  program of 2027-01-07 received, only a blank line or "- " starts a paragraph, and a line like
  "# Part II" is wording. A new proposal's quotations are read as its target was, and its own wording
  by today's rules. From reading 2 on, quotations go by today's rules too, and the paragraphs stay as
  they were. Undoing a meeting's opening, or the motion for a reading, frees what it received to be
  read afresh, which may take a restart.
- A name that an older build received keeps any no-break space, but a new proposal can name it, or
  rival it, with any space. If two such names differ only in their spaces, it means the one that it
  spells exactly, or else the plain one, or else the first.
- Articles are never renumbered, and headings can't be amended. An article with no words left is
  dropped.
- If record.json is missing, and output/ has a meeting's minutes or a charter, the folder is refused.
  To start afresh, remove both.
- If a document can't be read, the program warns and goes on, but writes none until it can check
  them, and then keeps them if a start would. If another shows that they have to be kept, it refuses
  to start.
- Only one copy of the program can start on a folder, unless the whole folder is replaced. Then a step
  in either copy stops the other.
- A record that arrives is an earlier stage of ours only if ours still has all of its steps, on the
  same papers. So one that's damaged, or has a step that we've undone, stops the next step.
