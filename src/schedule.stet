// Fits a run of strokes between two cues.

// The frames from one stroke to the next: in a rush, at ease, and with time to kill.
pub data Gap { least: Int, usual: Int, most: Int } where 0 <= least <= usual <= most

// The gap, or a wait of so many frames that runs alongside it, whichever is longer.
pub fn Gap.lasting(self, frames: Int) -> Gap {
  Gap { least: max(@least, frames), usual: max(@usual, frames), most: max(@most, frames) }
}

// The frame of each stroke, such that the last is `cue`, or none if even a rush wouldn't get there
// from the frame `previous`. Time that the gaps can't absorb is added to them by their `shares`.
pub fn fit(gaps: [Gap], shares: [Int], previous: Int, cue: Int) -> List<Int>? {
  require shares.size == gaps.size, shares.all(share => share >= 0), shares.sum() > 0
  claim (result is none) == (previous + gaps.sum(gap => gap.least) > cue)
  claim if result is some(frames) { frames.size == gaps.size and frames[frames.size - 1] == cue }

  // No gap is too short, and only one that has a share can be too long.
  claim if result is some(frames) {
    every at in 0..frames.size {
      length = frames[at] - if at == 0 { previous } else { frames[at - 1] }
      length >= gaps[at].least and (length <= gaps[at].most or shares[at] > 0)
    }
  }

  available = cue - previous
  if gaps.sum(gap => gap.least) > available { return none }

  stretched = if gaps.sum(gap => gap.usual) > available {
    stretch(gaps.map(gap => gap.least), gaps.map(gap => gap.usual - gap.least), available)
  } else {
    stretch(gaps.map(gap => gap.usual), gaps.map(gap => gap.most - gap.usual), available)
  }

  lengths = share_out(stretched, shares, available - stretched.sum())
  var frames = List<Int>(), frame = previous
  for at, length in lengths {
    invariant frames.size == at and frame == previous + lengths[..at].sum()
    invariant if at > 0 {
      frames[0] == previous + lengths[0] and frames[at - 1] == frame
    }

    frame += length
    frames.push(frame)
  }

  frames
}

// Adds to each length in proportion to its room, until they add up to `available` or have no room.
fn stretch(lengths: [Int], rooms: [Int], available: Int) -> List<Int> {
  require rooms.size == lengths.size, rooms.all(room => room >= 0), lengths.sum() <= available
  claim result.size == lengths.size and result.sum() <= available
  claim every at in 0..lengths.size { lengths[at] <= result[at] <= lengths[at] + rooms[at] }

  all_room = rooms.sum()
  if all_room <= 0 { return lengths.list() }
  share_out(lengths, rooms, min(available - lengths.sum(), all_room))
}

// Adds `extra` frames in all to the lengths, in proportion to their shares.
fn share_out(lengths: [Int], shares: [Int], extra: Int) -> List<Int> {
  require shares.size == lengths.size, shares.all(share => share >= 0), shares.sum() > 0, extra >= 0
  claim result.size == lengths.size and result.sum() == lengths.sum() + extra
  claim every at in 0..lengths.size { result[at] >= lengths[at] }
  claim every at in 0..lengths.size {
    if shares[at] == 0 or extra <= shares.sum() { result[at] <= lengths[at] + shares[at] }
  }

  all_shares = shares.sum()

  // What a division leaves over is carried to the next length, so that no frame is lost.
  var longer = List<Int>(), carry = 0
  for at, share in shares {
    invariant longer.size == at and 0 <= carry < all_shares
    invariant (longer.sum() - lengths[..at].sum()) * all_shares + carry
      == extra * shares[..at].sum()
    invariant every i in 0..at {
      if shares[i] == 0 or extra <= all_shares { longer[i] <= lengths[i] + shares[i] }
    }

    due = extra * share + carry
    longer.push(lengths[at] + due / all_shares)
    carry = due % all_shares
  }

  longer
}
