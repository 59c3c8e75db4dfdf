// Turns a scene into timed strokes.
import random { Rng }
import ./autocorrect { Autocorrect }
import ./field { Field }
import ./recording { Recording, is_edit }
import ./rhythm { hold_before, rushed_frames, rushed_gap }
import ./scene { Opening, Passage, Scene }
import ./schedule { Gap }
import ./task { Handover, Task }
import ./typist { Manner, Typist, follows_script }

// One passage as it was played, with the frame of each stroke.
pub data Take { recording: Recording, frames: List<Int>, manner: Manner, dots: Entrance? }

// The dots appear on `frame`, and `before` is the first stroke on a later one.
pub data Entrance { frame: Int, before: Int }

// The typist can't make the passage's cue, and `earliest` is the first frame that would do.
// `done` has the takes of the passages before it.
pub data TooLate { passage: Passage, earliest: Int, done: ProofOnly<List<Take>> }

// Each stroke has a frame of its own after the cue above, and the last is the cue, on its frame.
// But if the cue above is a start, the first draft's first edit is on that very frame.
spec fn is_on_time(played: Take, passage: Passage, above: Handover) -> Bool {
  frames = played.frames
  frames.size == played.recording.strokes.size
    and played.recording.strokes.last()?.action == passage.cue.action()
    and frames.last() == passage.frame
    and (if above.opening is :started {
      frames[0] == above.frame and is_edit(played.recording.strokes[0].action)
    } else {
      frames[0] > above.frame
    })
    and every at in 1..frames.size { frames[at - 1] < frames[at] }
}

// No cue is made by typing faster than the mood allows.
spec fn is_within_top_speed(played: Take, task: Task) -> Bool {
  strokes = played.recording.strokes
  played.frames.size == strokes.size and every at in 0..strokes.size {
    since = if at == 0 { task.above.frame } else { played.frames[at - 1] }
    played.frames[at] - since >= rushed_gap(strokes, at, task)
  }
}

// Nothing happens while a draft is held.
spec fn keeps_holds(played: Take, task: Task) -> Bool {
  strokes = played.recording.strokes
  played.frames.size == strokes.size and every at in 0..strokes.size {
    since = if at == 0 { task.above.frame } else { played.frames[at - 1] }
    played.frames[at] - since >= hold_before(strokes, at, task)
  }
}

// The dots begin so many frames before their message, or else as early as the cue above and frame 0
// allow. They're only left out if none were asked for, or the message is on frame 0.
spec fn has_its_dots(played: Take, passage: Passage, previous: Int) -> Bool {
  asked = passage.dots else return played.dots is none
  dots = played.dots else return passage.frame == 0
  wanted = passage.frame - asked.frames
  dots.frame == (if wanted >= 0 and wanted >= previous { wanted } else { max(previous, 0) })
}

// The dots come before the passage's own cue and never before the one above, so no two overlap.
// They're after every stroke up to their frame, and before every later one.
spec fn has_dots_in_order(played: Take, passage: Passage, previous: Int) -> Bool {
  dots = played.dots else return true
  previous <= dots.frame < passage.frame
    and 0 <= dots.before < played.frames.size
    and every at in 0..played.frames.size {
      (at < dots.before) == (played.frames[at] <= dots.frame)
    }
}

spec fn is_take_of(played: Take, passage: Passage, task: Task) -> Bool {
  played.recording.initial == task.above.field
    and follows_script(played.recording, passage.drafts, passage.cue)
    and is_on_time(played, passage, task.above)
    and is_within_top_speed(played, task)
    and keeps_holds(played, task)
    and has_its_dots(played, passage, task.above.frame)
    and has_dots_in_order(played, passage, task.above.frame)
}

// Each passage picks up the field and the time from the one before.
spec fn field_before(takes: [Take], at: Int) -> Field {
  require 0 <= at <= takes.size

  if at == 0 { Field {} } else { takes[at - 1].recording.field }
}

spec fn frame_before(scene: Scene, at: Int) -> Int {
  require 0 <= at <= scene.passages.size

  if at == 0 { -1 } else { scene.passages[at - 1].frame }
}

spec fn opening_of(scene: Scene, at: Int) -> Opening {
  require 0 <= at <= scene.passages.size

  above = scene.passages.get(at - 1) else return :free
  if above.cue is :start { return :started }
  if above.cue is :draft and above.drafts.last()?.hold is some(frames) {
    :held(frames)
  } else {
    :free
  }
}

// What the scene's passage `at` asks, once those before it have been played as `takes`.
spec fn task_of(scene: Scene, takes: [Take], at: Int) -> Task {
  require 0 <= at <= takes.size, at < scene.passages.size

  Task {
    drafts: scene.passages[at].drafts,
    cue: scene.passages[at].cue,
    cue_mood: scene.passages[at].mood,
    layout: scene.layout,
    rate: scene.rate,
    above: Handover {
      field: field_before(takes, at),
      frame: frame_before(scene, at),
      opening: opening_of(scene, at),
    },
  }
}

// The takes are those of the scene's first passages.
spec fn performs(takes: [Take], scene: Scene) -> Bool {
  takes.size <= scene.passages.size and every at in 0..takes.size {
    is_take_of(takes[at], scene.passages[at], task_of(scene, takes, at))
  }
}

pub fn perform(scene: Scene, seed: Int) -> List<Take> {
  claim if succeeds {
    result.size == scene.passages.size and performs(result, scene)
  }

  // A scene is only refused for a cue that comes before the frame that's named, and that frame is
  // when the typist would get there from the cues before it, all of which were made.
  claim if fails TooLate(late) {
    at = late.done.size
    performs(late.done, scene)
      and scene.passages.get(at) == late.passage
      and late.passage.frame < late.earliest
      and late.earliest == frame_before(scene, at) + frames_needed(task_of(scene, late.done, at))
  }

  var takes = List<Take>(), above = Handover {}, autocorrect = Autocorrect(scene.words)
  for at, passage in scene.passages {
    // The takes so far are a performance of the passages so far.
    invariant takes.size == at and performs(takes, scene)
    invariant above.field == field_before(takes, at) and above.frame == frame_before(scene, at)
    invariant above.opening == opening_of(scene, at)

    task = Task {
      drafts: passage.drafts,
      cue: passage.cue,
      cue_mood: passage.mood,
      layout: scene.layout,
      rate: scene.rate,
      above,
    }

    // Each passage has its own random numbers, so that a change to one leaves the others alone.
    var rng = random.stream(seed, at)
    played = perform_passage(passage, task, edit autocorrect, edit rng) catch late {
      fail TooLate { passage, earliest: late.earliest, done: proof_only(takes) }
    }

    above = Handover {
      field: played.recording.field,
      frame: passage.frame,
      opening: passage.next_opening(),
    }

    takes.push(played)
  }

  takes
}

data NoTime { earliest: Int }

// Plays the passage in the first manner that makes its cue.
fn perform_passage(
  passage: Passage,
  task: Task,
  edit autocorrect: Autocorrect,
  edit rng: Rng,
) -> Take {
  proved require task.drafts == passage.drafts and task.cue == passage.cue
  require task.above.opening is not :started
    or (task.drafts.size > 0 and task.drafts[0].glyphs != task.above.field.glyphs())
  claim fails == (passage.frame < task.above.frame + frames_needed(task))
  claim if fails NoTime(late) { late.earliest == task.above.frame + frames_needed(task) }
  claim if succeeds { is_take_of(result, passage, task) }

  previous = task.above.frame
  earliest = previous + frames_needed(task)
  if passage.frame < earliest { fail NoTime { earliest } }

  for at, manner in Manner.all {
    // The cue is made by one of the manners that are still to be tried.
    invariant at <= Int(Manner.flawless)
      or (at <= Int(Manner.direct) and is_in_time(:direct, task, passage.frame))
      or (at <= Int(Manner.blunt) and is_in_time(:blunt, task, passage.frame))

    var attempt = Typist { manner, layout: task.layout, autocorrect, rng: random.new(rng.next()) }
    recording = if manner.makes_mistakes() {
      attempt.play(task.above.field, task.drafts, task.cue)
    } else {
      rehearse(manner, task)
    }

    proof recording.begins_with_edit()
    gaps = rhythm.gaps(recording.strokes, task, edit rng)
    if manner.makes_mistakes() and brisk_frames(gaps) > passage.frame - previous { continue }
    shares = rhythm.shares(recording.strokes, gaps, task)
    if schedule.fit(gaps, shares, previous, passage.frame) is some(frames) {
      autocorrect = attempt.autocorrect
      dots = place_dots(passage, previous, frames)
      return Take { recording, frames, manner, dots }
    }
  }

  // This is proved never to be reached. A panic in its place would need no proof.
  fail NoTime { earliest }
}

// The dots are fitted around strokes that are already timed, so the typist takes no notice. They
// never begin before the cue above, or cueing their message anew would move a row from before it.
fn place_dots(passage: Passage, previous: Int, frames: [Int]) -> Entrance? {
  dots = try passage.dots
  frame = max(passage.frame - dots.frames, max(previous, 0))

  // If no stroke is later, not even their message, they have no frame.
  Entrance { frame, before: try frames.find_where(struck => struck > frame) }
}

// Whether a manner that makes no mistakes gets to a cue on `frame` at top speed.
spec fn is_in_time(manner: Manner, task: Task, frame: Int) -> Bool {
  task.above.frame + rushed_frames(rehearse(manner, task).strokes, task) <= frame
}

// At top speed the typing looks mechanical, so mistakes are only kept if they fit at this pace.
fn brisk_frames(gaps: [Gap]) -> Int { gaps.sum(gap => 2 * gap.least + gap.usual) / 3 }

// The frames from one cue to the next at top speed, with no mistakes. A task has neither the seed
// nor the cue's frame, so the frame that a refusal names will do whatever they are.
fn frames_needed(task: Task) -> Int {
  flawless = rhythm.fewest_frames(rehearse(:flawless, task).strokes, task)
  direct = rhythm.fewest_frames(rehearse(:direct, task).strokes, task)
  blunt = rhythm.fewest_frames(rehearse(:blunt, task).strokes, task)
  min(flawless, min(direct, blunt))
}

// Plays in a manner that makes no mistakes, and so needs neither the seed nor the word list.
fn rehearse(manner: Manner, task: Task) -> Recording {
  claim result.initial == task.above.field and follows_script(result, task.drafts, task.cue)
  claim result.strokes.last()?.action == task.cue.action()

  var typist = Typist {
    manner,
    layout: task.layout,
    autocorrect: Autocorrect([]),
    rng: random.new(0),
  }

  typist.play(task.above.field, task.drafts, task.cue)
}
