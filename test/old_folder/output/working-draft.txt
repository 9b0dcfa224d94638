WORKING DRAFT, with the amendments adopted so far

# Ours

## Article 1
The council shall: 1. keep the accounts and publish releases. # Part II

## Article 2
Members may: (a) vote—in person—on “any” matter by post

; (b) stand for two years. ## Article 3

- Dues are ten coins.

## Article 9: Fines * are one coin

## Article 5: Dissolution
Our assets go: 1. to our creditors; 2. to charity.
