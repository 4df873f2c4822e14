// The time between two frames.

// A longer silence from the sensor is an outage, across which no finger can be followed.
pub const max_frame_gap_ms = 250

// The milliseconds since the last frame.
pub type Interval = Int where 0 <= it <= max_frame_gap_ms
