# Minutes: T

## Meeting 1, 2027-01-08

Meeting 1 was called to order: 3 of 3 present, quorum met.
    Present: A, B, C
    Quorum: at least 2 of the 3 members
    An amendment needs: more than 1/2 of the ayes and noes
    The charter needs: at least 2/3 of the ayes and noes

Received: A1.

A1 (T) was adopted: 3 aye, 0 no, 0 abstaining.
    Question: Add “Article 1”, reading “Other.”.
    Moved by: B ## A2: T amends: Article 1 append: More.
    Aye: A, B, C

The charter as a whole was adopted: 3 aye, 0 no, 0 abstaining.
    Question: Adopt the draft, with the amendments made to it, as the charter.
    Aye: A, B, C

Meeting 1 was adjourned.
