# Minutes: Ours

## Meeting 1, 2027-01-07

Meeting 1 was called to order: 3 of 3 present, quorum met.
    Present: A, B, C
    Quorum: at least 2 of the 3 members
    An amendment needs: more than 1/2 of the ayes and noes
    The charter needs: at least 2/3 of the ayes and noes

Received: A1, A5, A4, A3, A2, A7, A6, A8, A9, A10.

A1 (One duty) was adopted: 3 aye, 0 no, 0 abstaining.
    Question: In Article 1, strike “accounts; 2. publish” and insert “accounts and publish”.
    Aye: A, B, C

A5 (Shorter terms) was postponed to the next meeting.

A4 (No note) was adopted: 3 aye, 0 no, 0 abstaining.
    Question: In A3, strike “Note”.
    Aye: A, B, C

A3 (A note) was adopted: 3 aye, 0 no, 0 abstaining.
    Question: At the end of A2, add nothing as a new paragraph. (As amended.)
    Aye: A, B, C

A2 (Other ways to vote) was adopted: 3 aye, 0 no, 0 abstaining.
    Question: In Article 2, after “matter”, insert “by post”.
    Moved by: B
    Aye: A, B, C

A5 (Shorter terms) was set aside, since A2 changed the words that it quotes.
    Question: In Article 2, strike “matter; (b) stand”.

A7 (Higher dues) was withdrawn.
    Question: In Article 2, before “coins”, insert “gold”.

A6 (Fines) was not decided, for want of a quorum: 1 aye, 0 no, 0 abstaining.
    Question: At the end of Article 2, add “## Article 9: Fines * are one coin” as a new paragraph.
    Aye: A
    Absent: B, C

Attendance was taken: 3 of 3 present, quorum met.
    Present: A, B, C

Meeting 1 was adjourned.
    Carried to the next meeting: A6, A8, A9, A10, Final

## Meeting 2, 2027-01-07

Meeting 2 was called to order: 3 of 3 present, quorum met.
    Present: A, B, C
    Quorum: at least 2 of the 3 members
    An amendment needs: more than 1/2 of the ayes and noes
    The charter needs: at least 2/3 of the ayes and noes

A6 (Fines) was adopted: 3 aye, 0 no, 0 abstaining.
    Question: At the end of Article 2, add “## Article 9: Fines * are one coin” as a new paragraph.
    Aye: A, B, C

A8 (No veto) was adopted: 3 aye, 0 no, 0 abstaining.
    Question: Remove Article 4.
    Aye: A, B, C

A9 (A weaker veto) was set aside, since A8 removed its article.
    Question: For the whole text of Article 4, substitute “The founder may object.”.

A10 (Dissolution) was adopted: 3 aye, 0 no, 0 abstaining.
    Question: Add “Article 5: Dissolution”, reading “Our assets go: 1. to our creditors; 2. to charity.”.
    Aye: A, B, C

The charter as a whole was adopted: 3 aye, 0 no, 0 abstaining.
    Question: Adopt the draft, with the amendments made to it, as the charter.
    Aye: A, B, C
