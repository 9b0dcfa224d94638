# Ours

## Article 1
The council shall:
1. keep the accounts;
2. publish releases.
# Part II

## Article 2
Members may:
(a) vote—in person—on “any” matter;
(b) stand for two years.
  ## Article 3
- Dues are ten coins.

## Article 4
The founder has a veto.
