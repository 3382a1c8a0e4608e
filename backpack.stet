// A grid inventory for a game written in C.
