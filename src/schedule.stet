// Fits a run of strokes between two cues.

// The frames from one stroke to the next: in a rush, at ease, and with time to kill.
pub data Gap { least: Int, usual: Int, most: Int } where 1 <= least <= usual <= most

// The gap, or a wait of so many frames that runs alongside it, whichever is longer.
pub fn Gap.lasting(self, frames: Int) -> Gap {
  Gap { least: max(@least, frames), usual: max(@usual, frames), most: max(@most, frames) }
}

// The frame of each stroke, such that the last is `cue`, or none if even a rush wouldn't get there
// from the frame `previous`. Time that the gaps can't absorb passes before the first stroke.
pub fn fit(gaps: [Gap], previous: Int, cue: Int) -> List<Int>? {
  require gaps.size > 0
  claim (result is none) == (previous + gaps.sum(gap => gap.least) > cue)
  claim if result is some(frames) { frames.size == gaps.size and frames[frames.size - 1] == cue }
  claim if result is some(frames) {
    frames[0] - previous >= gaps[0].least
      and every at in 1..frames.size { frames[at] - frames[at - 1] >= gaps[at].least }
  }

  available = cue - previous
  if gaps.sum(gap => gap.least) > available { return none }

  lengths = if gaps.sum(gap => gap.usual) > available {
    stretch(gaps.map(gap => gap.least), gaps.map(gap => gap.usual - gap.least), available)
  } else {
    stretch(gaps.map(gap => gap.usual), gaps.map(gap => gap.most - gap.usual), available)
  }

  start = cue - lengths.sum()
  var frames = List<Int>(), frame = start
  for at, length in lengths {
    invariant frames.size == at and frame == start + lengths[..at].sum()
    invariant if at > 0 { frames[0] == start + lengths[0] and frames[at - 1] == frame }

    frame += length
    frames.push(frame)
  }

  frames
}

// Adds to each length in proportion to its room, until they add up to `available` or have no room.
fn stretch(lengths: [Int], rooms: [Int], available: Int) -> List<Int> {
  require rooms.size == lengths.size, rooms.all(room => room >= 0), lengths.sum() <= available
  claim result.size == lengths.size and result.sum() <= available
  claim every at in 0..lengths.size { result[at] >= lengths[at] }

  all_room = rooms.sum()
  if all_room <= 0 { return lengths.list() }
  extra = min(available - lengths.sum(), all_room)

  // What a division leaves over is carried to the next length, so that no frame is lost.
  var stretched = List<Int>(), carry = 0
  for at, room in rooms {
    invariant stretched.size == at and 0 <= carry < all_room
    invariant (stretched.sum() - lengths[..at].sum()) * all_room + carry
      == extra * rooms[..at].sum()
    invariant every i in 0..at { stretched[i] >= lengths[i] }

    due = extra * room + carry
    stretched.push(lengths[at] + due / all_room)
    carry = due % all_room
  }

  stretched
}
