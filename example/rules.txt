members: Ada, Bashir, Chen, Dara, Emeka, Farah, Goran, Hana, Ines
quorum: more than 1/2
amendments: more than 1/2
charter: at least 2/3
// This can also be "count as no" or "count as absent".
abstentions: ignored
