// What a frame's gestures need to know about the table and the photographs on it.

import ./finger { Finger }
import ./geometry { Photo, PhotoId, Vector, middle_of }
import ./throw { Edges }

// The table as a frame finds it. Without edges nothing is thrown.
pub data Surface { edges: Edges?, photos: [Photo] }

// Returns a photograph's middle once this frame has made up any step that its fingers held back.
pub fn Surface.middle(self, photo: PhotoId, fingers: [Finger]) -> Vector? {
  var middle = try middle_of(@photos, photo)
  for finger in fingers {
    if finger.late_step is some(step) { middle += step.stride.to - step.stride.from }
  }

  middle
}
