// Rounds a drawing's segments onto a coarser grid, without creating a new crossing.

pub module

import ./src/geometry

pub type Point = geometry.Point
