// Why a finger that was alone on its photograph stays alone until another lands there.

part of tracking

proof fn no_finger_joins(before: [Finger], after: [Finger], photo: PhotoId) {
  require before.size <= after.size
  require every at in 0..after.size {
    if after[at].photo == photo { at < before.size and before[at].photo == photo }
  }

  decreases after.size

  claim after.filter(finger => finger.photo == photo).size
    <= before.count(other => other.photo == photo)

  if after.size > 0 {
    no_finger_joins(before[..min(before.size, after.size - 1)], after[..after.size - 1], photo)
  }
}
