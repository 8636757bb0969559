// The order of the cars on a rail yard's tracks, for a program in C.

import ./yard

pub type Yard = yard.Yard
