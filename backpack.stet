// A grid inventory for a game written in C.

import ./src/shapes

pub type Turn = shapes.Turn
