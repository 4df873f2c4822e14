// What the library tells its caller.

import ./geometry { PhotoId }
import ./motion { Motion }

pub type Kind = tap | drag | pinch | rotate | glide

// A gesture has one `began`, any number of `moved`, and then one `finished` or `canceled`. A tap
// never moves, and its `finished` is what opens the photograph.
pub type Phase = began | moved | finished | canceled

// A photograph has at most one gesture of each kind at a time, so those two identify the gesture.
pub data Event {
  photo: PhotoId,
  kind: Kind,
  phase: Phase,
  // What to do to the photograph, after the events before this one. In any phase but `moved` it
  // changes nothing, and its pivot says where the fingers are, or last were.
  motion: Motion,
}

pub spec fn events_on(photo: PhotoId, events: [Event]) -> [Event] {
  events.filter(event => event.photo == photo)
}

pub spec fn motions_of(events: [Event]) -> [Motion] {
  events.filter(event => event.phase is :moved).map(event => event.motion)
}

pub spec fn moves_nothing(events: [Event]) -> Bool {
  every event in events { event.phase is not :moved and event.motion.is_still() }
}

pub spec fn opens(events: [Event], photo: PhotoId) -> Bool {
  any event in events {
    event.photo == photo and event.kind is :tap and event.phase is :finished
  }
}

// Where one gesture stands, for a caller who has seen its events. It's `broken` for good if they've
// come in an order that isn't allowed.
pub type Life = idle | under_way | broken

pub spec fn life_of(is_under_way: Bool) -> Life {
  if is_under_way { :under_way } else { :idle }
}

pub spec fn life_after(life: Life, event: Event, photo: PhotoId, kind: Kind) -> Life {
  if event.photo != photo { return life }

  // While a photograph is being tapped nothing else happens to it, and the other way around.
  if event.kind != kind {
    return if life is :under_way and (kind is :tap or event.kind is :tap) { :broken } else { life }
  }

  match event.phase {
    :began => if life is :idle { :under_way } else { :broken }
    :moved => if life is :under_way and kind is not :tap { :under_way } else { :broken }
    :finished | :canceled => if life is :under_way { :idle } else { :broken }
  }
}

pub spec fn replay(life: Life, events: [Event], photo: PhotoId, kind: Kind) -> Life {
  last = events.last() else return life
  life_after(replay(life, events[..events.size - 1], photo, kind), last, photo, kind)
}

pub proof fn replay_in_parts(
  life: Life,
  first: [Event],
  second: [Event],
  photo: PhotoId,
  kind: Kind,
) {
  about replay(life, first + second, photo, kind)
  claim replay(life, first + second, photo, kind)
    == replay(replay(life, first, photo, kind), second, photo, kind)
}

pub proof fn other_photos_are_ignored(life: Life, events: [Event], photo: PhotoId, kind: Kind) {
  about replay(life, events, photo, kind)
  claim if events.all(event => event.photo != photo) { replay(life, events, photo, kind) == life }
}

pub proof fn drag_moves_change_no_life(life: Life, events: [Event], photo: PhotoId, kind: Kind) {
  require every event in events { event.kind is :drag and event.phase is :moved }
  require every event in events {
    if event.photo == photo and kind is :drag | :tap { life == life_of(kind is :drag) }
  }

  claim replay(life, events, photo, kind) == life

  if events.size > 0 {
    drag_moves_change_no_life(life, events[..events.size - 1], photo, kind)
  }
}

pub proof fn events_on_one_more(events: [Event], more: [Event], photo: PhotoId, other: PhotoId) {
  require every event in more { event.photo == photo }

  claim identical(
    events_on(other, events + more),
    events_on(other, events) + if other == photo { more } else { [] },
  )
}
