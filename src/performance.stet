// Turns a scene into timed strokes.
import random { Rng }
import ./autocorrect { Autocorrect }
import ./field { Field }
import ./recording { Recording }
import ./rhythm
import ./scene { Passage, Scene }
import ./schedule { Gap }
import ./typist { Manner, Typist, follows_script }

// One passage as it was played, with the frame of each stroke.
pub data Take { recording: Recording, frames: List<Int>, manner: Manner }

// The typist can't make the passage's cue, and `earliest` is the first frame that would do.
pub data TooLate { passage: Passage, earliest: Int }

// Each stroke has a frame of its own after `previous`, and the last is the cue, on its frame.
spec fn is_on_time(played: Take, passage: Passage, previous: Int) -> Bool {
  frames = played.frames
  frames.size == played.recording.strokes.size
    and played.recording.strokes.last()?.action == passage.cue.action()
    and frames.last() == passage.frame
    and frames[0] > previous
    and every at in 1..frames.size { frames[at - 1] < frames[at] }
}

// There's a take for each passage, and each picks up the field and the time from the one before.
spec fn performs(takes: [Take], passages: [Passage]) -> Bool {
  takes.size == passages.size and every at in 0..takes.size {
    start = if at == 0 { Field {} } else { takes[at - 1].recording.field }
    previous = if at == 0 { -1 } else { passages[at - 1].frame }
    takes[at].recording.start == start
      and follows_script(takes[at].recording, passages[at])
      and is_on_time(takes[at], passages[at], previous)
  }
}

pub fn perform(scene: Scene, seed: Int) -> List<Take> {
  claim if succeeds { performs(result, scene.passages) }

  var takes = List<Take>(), start = Field {}, previous = -1
  var autocorrect = Autocorrect(scene.words)
  for at, passage in scene.passages {
    // The takes so far are a performance of the passages so far.
    invariant performs(takes, scene.passages[..at])
    invariant start == if at == 0 { Field {} } else { takes[at - 1].recording.field }
    invariant previous == if at == 0 { -1 } else { scene.passages[at - 1].frame }

    // Each passage has its own random numbers, so that a change to one leaves the others alone.
    var rng = random.stream(seed, at)
    played = perform_passage(scene, passage, start, previous, edit autocorrect, edit rng)
    start = played.recording.field
    previous = passage.frame
    takes.push(played)
  }

  takes
}

// Plays the passage in the first manner that makes its cue.
fn perform_passage(
  scene: Scene,
  passage: Passage,
  start: Field,
  previous: Int,
  edit autocorrect: Autocorrect,
  edit rng: Rng,
) -> Take {
  claim if succeeds {
    result.recording.start == start
      and follows_script(result.recording, passage)
      and is_on_time(result, passage, previous)
  }

  var earliest = Int.max_value()
  for manner in Manner.all {
    var attempt = Typist { manner, layout: scene.layout, autocorrect, rng: random.new(rng.next()) }
    recording = attempt.play(start, passage)
    gaps = rhythm.gaps(recording.strokes, passage, scene.rate, edit rng)
    if manner.makes_mistakes() and brisk_frames(gaps) > passage.frame - previous { continue }
    if schedule.fit(gaps, previous, passage.frame) is some(frames) {
      autocorrect = attempt.autocorrect
      return Take { recording, frames, manner }
    }

    earliest = min(earliest, previous + gaps.sum(gap => gap.least))
  }

  fail TooLate { passage, earliest }
}

// At top speed the typing looks mechanical, so mistakes are only kept if they fit at this pace.
fn brisk_frames(gaps: [Gap]) -> Int { gaps.sum(gap => 2 * gap.least + gap.usual) / 3 }
