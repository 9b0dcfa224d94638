members: A, B, C
quorum: at least 2
amendments: more than 1/2
charter: at least 2/3
abstentions: ignored
