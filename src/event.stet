// What the library tells its caller.

import ./geometry { PhotoId }
import ./motion { Motion }

pub type Kind = tap | drag | pinch | rotate

// A gesture has one `began`, any number of `moved`, and then one `finished` or `canceled`. A tap
// never moves, and its `finished` is what opens the photograph.
pub type Phase = began | moved | finished | canceled

// A photograph has at most one gesture of each kind at a time, so those two identify the gesture.
pub data Event {
  photo: PhotoId,
  kind: Kind,
  phase: Phase,
  // What to do to the photograph, after the events before this one. In any phase but `moved` it
  // changes nothing, and its pivot says where the fingers are.
  motion: Motion,
}
