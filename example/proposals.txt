// In the order in which they were handed in. The program works out the order of business.

## A1: Shorter terms
by: Bashir
amends: Article 2
strike: two years
insert: one year

## A2: End the founder's veto
by: Chen
removes: Article 3

## A3: Let the members overrule a veto
by: Ada
amends: Article 3
after: council
insert: unless two thirds of the members object

## A4: Meet halfway on terms
by: Dara
amends: A1
strike: one year
insert: eighteen months

## A5: Longer terms
by: Goran
amends: Article 2
strike: two
insert: three

## A6: Open council meetings
by: Farah
amends: Article 2
strike: private
insert: public

## A7: A lower bar for overruling
by: Hana
amends: A3
strike: two thirds
insert: half

## A8: Contributors keep their copyright
by: Emeka
amends: Article 4
strike: assign their copyright to the community
insert: keep their copyright

## A9: Say what happens if we dissolve
by: Ines
adds: Article 6: Dissolution
text: If the community dissolves, its assets pass to a charity chosen by the council.

## A10: The members choose the charity
by: Chen
amends: A9
strike: the council
insert: a vote of the members

## A11: By secret ballot
by: Ada
amends: A10
strike: vote
insert: secret ballot

## A12: Count more than code
by: Hana
amends: Article 1
append paragraph: Documentation, translation and support all count as contributions.

## A13: Make the charter harder to change
by: Bashir
amends: Article 5
substitute: This charter may be changed by two thirds of the members, after thirty days' notice.
