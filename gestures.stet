// Follows the fingers on a table of photographs, and decides which gestures they're making.

pub module

import ./src/geometry

pub type Point = geometry.Point
pub type Photo = geometry.Photo
