// What a frame's gestures need to know about the table and the photographs on it.

import ./finger { Finger }
import ./geometry { Photo, PhotoId, Vector, middle_of, size_of }
import ./motion { Movement }
import ./size_limits { Fit, Scaling, SizeLimits }
import ./throw { Edges }

// The table as a frame finds it. Without edges nothing is thrown.
pub data Surface { edges: Edges?, size_limits: SizeLimits?, photos: [Photo] }

// Returns a photograph's middle once this frame has made up any step that its fingers held back.
pub fn Surface.middle(self, photo: PhotoId, fingers: [Finger]) -> Vector? {
  var middle = try middle_of(@photos, photo)
  for finger in fingers {
    if finger.late_step is some(step) { middle += step.stride.to - step.stride.from }
  }

  middle
}

// Returns as much of a pinch's step as the limits leave a photograph room for. That depends on this
// frame's outlines and the pinch's slack alone, so whatever else was cut is forgotten.
pub fn Surface.scaling(self, photo: PhotoId, step: Movement, slack: F64) -> Scaling {
  claim @allows(photo, result.scale)
  claim if @size_limits is some(given) {
    size = size_of(@photos, photo)
    given.is_all_that_fits(result.scale, given.wanted_scale(step, slack, size), size)
  } else {
    identical(result.scale, step.motion.scale)
  }

  limits = @size_limits else return Scaling { scale: step.motion.scale, fit: :fitting }
  limits.scaling(step, slack, size_of(@photos, photo))
}

// The same scale for claims, whose proofs are much quicker without the arithmetic.
pub spec fn Surface.scale_in(self, photo: PhotoId, step: Movement, slack: F64) -> F64 {
  opaque

  @scaling(photo, step, slack).scale
}

pub fn Surface.fit_of(self, photo: PhotoId) -> Fit {
  limits = @size_limits else return :fitting
  limits.fit_of(size_of(@photos, photo))
}

// Whether a scale keeps a photograph from going past a size limit, or further past.
pub spec fn Surface.allows(self, photo: PhotoId, scale: F64) -> Bool {
  opaque

  claim if scale == 1.0 { result }

  not (@size_limits is some(limits) and limits.is_broken_by(scale, size_of(@photos, photo)))
}
