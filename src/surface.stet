// What a frame's gestures need to know about the table and the photographs on it.

import ./finger { Finger }
import ./geometry { Photo, PhotoId, Vector, middle_of, size_of }
import ./size_limits { SizeLimits }
import ./throw { Edges }

// The table as a frame finds it. Without edges nothing is thrown.
pub data Surface { edges: Edges?, size_limits: SizeLimits?, photos: [Photo] }

// Returns a photograph's middle once this frame has made up any step that its fingers held back.
pub fn Surface.middle(self, photo: PhotoId, fingers: [Finger]) -> Vector? {
  var middle = try middle_of(@photos, photo)
  for finger in fingers {
    if finger.late_step is some(step) { middle += step.stride.to - step.stride.from }
  }

  middle
}

// Returns as much of a pinch's scale as the limits leave a photograph room for. That depends on
// this frame's outlines alone, so whatever is cut is forgotten.
pub fn Surface.allowed_scale(self, photo: PhotoId, scale: F64) -> F64 {
  limits = @size_limits else return scale
  limits.cut_short(scale, size_of(@photos, photo))
}
