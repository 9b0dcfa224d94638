# Charter of the Driftwood Community

## Preamble
We who built this software, and who have left its former owner, join together to keep it free and
to govern it in the open.

## Article 1: Membership
Anyone who has made three accepted contributions may become a member. Membership lapses after one
year without a contribution.

## Article 2: The Council
A council of five members manages the project. Councillors are elected by the members, and serve
for two years.

The council meets in private, and publishes its decisions.

## Article 3: The Founder
The founder may veto any decision of the council, and keeps this power for life.

## Article 4: License
All code is published under a permissive license. Contributors assign their copyright to the
community.

## Article 5: Changes
This charter may be changed by a majority of the members.
