// A grid inventory for a game written in C.

import ./src/catalog
import ./src/grid
import ./src/shapes

pub type Turn = shapes.Turn
pub type Kind = catalog.Kind
pub type Spot = grid.Spot
