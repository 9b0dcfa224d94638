# Notes

## Open questions about the spec
- **Is the draft's own wording adopted?** Only by a last vote on the whole charter, as amended.
  Articles get no votes of their own. If that vote fails, there is no charter and no more business.
- **Does it take a vote to postpone or withdraw?** No. The chair records either one, and needs only
  a quorum.
- **In what order do rival amendments come?** The one that goes furthest comes first, since it may
  make the others moot. Some rule books perfect the text first.

## Rules that must always hold
1. An amendment is settled before the proposal that it amends.
2. Nothing passes without our quorum and our majority, compared exactly, with abstentions counted
   as we specified.
3. The final charter contains only wording that we adopted.
4. The text that we're shown when we vote is the text that we get.
5. We never vote on a proposal whose target has vanished, and no other proposal is set aside.
6. A postponed proposal comes back at the next meeting, and not before.
7. A decision that the screen has announced is never lost, and editing our papers can't change it.
