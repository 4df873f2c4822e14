import ./geometry { Point, units_per_mm }

// The point at a position that's given in millimeters.
pub fn mm(x: Int, y: Int) -> Point { Point { x: i32(x * units_per_mm), y: i32(y * units_per_mm) } }

pub fn square(left: Int, top: Int, side: Int) -> [Point; 4] {
  [mm(left, top), mm(left + side, top), mm(left + side, top + side), mm(left, top + side)]
}
