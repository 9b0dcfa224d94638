members: A, B, C
quorum: at least 2
amendments: more than 1/2
charter: at least 3/4
abstentions: ignored
