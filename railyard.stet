// The order of the cars on a rail yard's tracks, for a program in C.
