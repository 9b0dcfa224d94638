## A1: One duty
amends: Article 1
strike: accounts; 2. publish
insert: accounts and publish

## A2: Other ways to vote
by: B
amends: Article 2
after: matter
insert: by post

## A3: A note
amends: A2
append paragraph: Note

## A4: No note
amends: A3
strike: Note

## A5: Shorter terms
amends: Article 2
strike: matter;
  (b) stand

## A6: Fines
amends: Article 2
append paragraph: ## Article 9: Fines
  * are one coin

## A7: Higher dues
amends: Article 2
before: coins
insert: gold

## A8: No veto
removes: Article 4

## A9: A weaker veto
amends: Article 4
substitute: The founder may object.

## A10: Dissolution
adds: Article 5: Dissolution
text: Our assets go:
  1. to our creditors;
  2. to charity.
