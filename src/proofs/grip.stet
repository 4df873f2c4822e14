// What a grip's rules come to in a few special cases.

part of grip

pub proof fn keeps_up_with_no_movement(
  grip: Grip,
  photo: PhotoId,
  surface: Surface,
  events: [Event],
) {
  claim grip.keeps_up(photo, surface, events, none, none) == moves_nothing(events)
}

pub proof fn drag_follows_first_finger(
  grip: Grip,
  photo: PhotoId,
  surface: Surface,
  events: [Event],
  first: Finger,
  second: Finger,
  stride: Stride,
) {
  require grip.keeps_up(photo, surface, events, grip.picture_movement([first, second]), none)
  require identical(first.stride(), some(stride))
    and stride.from != stride.to
    and second.presence is :landed

  claim if grip.has(:drag) and stride.is_in_range() {
    motions_of(events) is [only] and only.is_slide() and only.shift == stride.to - stride.from
  }

  prove identical([first, second].filter_map(finger => finger.stride()), [stride])
}
