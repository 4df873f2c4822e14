// How small and how large a pinch may make a photograph.

pub data SizeLimits { least: i32, greatest: i32 } where 0 < least < greatest

// Returns as much of a scale as doesn't take a photograph of this size past a limit, or further
// past. It never pulls one back, since that would be a jump.
pub fn SizeLimits.cut_short(self, scale: F64, size: F64) -> F64 {
  (least, greatest) = (F64(@least), F64(@greatest))
  if scale > 1.0 and size * scale > greatest { return max(greatest / size, 1.0) }
  if scale < 1.0 and size * scale < least { return min(least / size, 1.0) }
  scale
}
