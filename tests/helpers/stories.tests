// What `Visit.story` says as one finger drags photograph 1, and perhaps throws it.

pub const dragged = "1 tap began, 1 tap canceled, 1 drag began"
pub const one_drag = "{dragged}, 1 drag finished"
pub const gliding = "{one_drag}, 1 glide began"
pub const glided = "{gliding}, 1 glide finished"
