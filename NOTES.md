# Notes

## Open questions about the spec
- **Is the draft's own wording adopted?** Only by a last vote on the whole charter, as amended.
  Articles get no votes of their own. If that vote fails, there is no charter and no more business.
- **Does it take a vote to postpone or withdraw?** No. The chair records either one, and needs only
  a quorum.
- **In what order do rival amendments come?** The one that goes furthest comes first, since it may
  make the others moot. Some rule books perfect the text first.
- **Can a proposal amend words that an adopted amendment put in?** No. It quotes its target as that
  was first written. A substitute for the whole article can replace such words, unless it was a
  substitute or a new article that brought them.
- **Has an article vanished if all its words were struck?** Not as a target. It's left out of the
  text, but a proposal to add to it, substitute for it or remove it is still put. An addition then
  becomes the whole article. A new article that's adopted with no words still displaces its rivals.
  The alternative is to count striking every word as a removal.
- **Is an insertion moot once the phrase that it quotes is gone?** Not if the one word or mark next
  to it stands. One that goes after "ten coins." is still put when just the full stop is left. The
  alternative is to need the whole quotation, which would set more aside.
- **How far back should undo go?** It can go back any number of steps, even to an earlier meeting or
  past the charter's adoption, and leaves no trace in the minutes. That's the one exception to rule 7.
  It could stop at an adjournment, or be minuted.
- **Can a list item or a paragraph be inserted in the middle of an article?** Only by striking the
  word before it, and inserting that word again with the item below. Inserted or appended wording
  runs on from its neighbour, even if it begins with "- ". There could be an `insert paragraph:`.
- **Must a record outlast a change to the program?** A record is replayed by today's rules on what's
  moot and what a word is. So one from an earlier build can be refused, or have a proposal open that
  was set aside. The alternative is to save those outcomes with the steps.

## Rules that must always hold
1. An amendment is settled before the proposal that it amends.
2. Nothing passes without our quorum and our majority, compared exactly, with abstentions counted
   as we specified.
3. The final charter contains only wording that we adopted.
4. The text that we're shown when we vote is the text that we get.
5. We never vote on a proposal whose target has vanished, and no other proposal is set aside.
6. A postponed proposal comes back at the next meeting, and not before.
7. A decision that the screen has announced is never lost, and editing our papers can't change it.

## Other rules
- Business goes through the charter from the top. For one target the order is removals, substitutes,
  changes of words (in reading order, the widest first) and new paragraphs. Ties go as handed in.
- A removal displaces every other amendment to its article, and a substitute all but a removal. A
  change of words displaces those that strike, or insert next to, a word that it struck, and those
  whose words it has split. An insertion that's amended down to nothing splits none. Other words
  that are quoted just to find the place needn't still stand. A new article displaces another of the
  same name.
- Words that are put in at one place read in this order, whenever they were adopted: a replacement,
  those placed by `after:`, those placed only by `before:` or appended, and new paragraphs. Ties go as
  handed in.
- A proposal can be made moot while it's postponed. A substitute or a removal that's adopted later
  overrides the changes already made to its target.
- A proposal's open amendments are postponed with it, and set aside if it's withdrawn or moot. A
  postponed amendment holds up what it amends, and so the vote on the charter.
- A new amendment to a proposal that's already settled is refused when the papers are loaded.
- Without a quorum, the chair can only take attendance, adjourn or undo. A roll call that turns out
  to lack one is minuted, and its question stays open.
- The chair has no casting vote, so a tie fails "more than 1/2".
- A meeting keeps the rules that it opened with. Changes to rules.txt apply from the next one. If
  the papers have changed since the program started, it has to be started again to open a meeting.
- Quitting doesn't adjourn. A roll call that hasn't been recorded is dropped.
- In the list of members, a comma or a line break always ends a name.
- Only "##" in the first column begins an article. Below the title, a line like "# Part II" is part of
  the article above it.
- Quotations match whole words, with their case. A dash (—) separates words, and a hyphen or a slash
  doesn't. Line breaks and extra spaces don't count, and a no-break space becomes a plain one. Within
  a text, a blank line, or a line that begins with "- ", starts a paragraph.
- Articles are never renumbered, and headings can't be amended. An article with no words left is
  dropped.
- If record.json is missing, and output/ has a meeting's minutes or a charter, the folder is refused.
  To start afresh, remove both.
- Only one copy of the program can chair a folder at a time.
