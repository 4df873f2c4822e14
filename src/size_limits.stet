// How small and how large a pinch may make a photograph.

import ./geometry { is_distance }

pub data SizeLimits { least: i32, greatest: i32 } where 0 < least < greatest

// Whether a scale takes a photograph of this size past a limit, or further past, by over a tenth of
// a micrometer.
pub spec fn SizeLimits.is_broken_by(self, scale: F64, size: F64) -> Bool {
  size * scale > max(F64(@greatest), size) + 0.001 or size * scale < min(F64(@least), size) - 0.001
}

// Whether a scale is the one that's wanted if that fits. If not, it goes the same way, and at least
// as far as the limit.
pub spec fn SizeLimits.is_all_that_fits(self, scale: F64, wanted: F64, size: F64) -> Bool {
  if wanted > 1.0 and size * wanted > F64(@greatest) {
    scale >= 1.0 and size * scale >= F64(@greatest) - 0.001
  } else if wanted < 1.0 and size * wanted < F64(@least) {
    0.0 < scale <= 1.0 and size * scale <= F64(@least) + 0.001
  } else {
    identical(scale, wanted)
  }
}

// Returns as much of a scale as doesn't take a photograph of this size past a limit, or further
// past. It never pulls one back, since that would be a jump.
pub fn SizeLimits.cut_short(self, scale: F64, size: F64) -> F64 {
  proved require is_distance(size)

  claim not @is_broken_by(result, size)
  claim @is_all_that_fits(result, scale, size)

  (least, greatest) = (F64(@least), F64(@greatest))
  if scale > 1.0 and size * scale > greatest {
    if size < greatest { greatest / size } else { 1.0 }
  } else if scale < 1.0 and size * scale < least {
    if size > least { least / size } else { 1.0 }
  } else {
    scale
  }
}
