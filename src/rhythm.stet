// How long the typist takes over each stroke.
import random { Rng }
import unicode
import ./mood { Mood }
import ./recording { Stroke }
import ./schedule { Gap }
import ./task { Task }

// What goes on before a stroke. `rush` is a percentage of the mood's `rush_ms`, and `stretch` is
// how many times longer than usual it may get when there's time to spare.
table Beat   | rush: Int | stretch: Int {
  instant    | 0         | 1
  repeat     | 50        | 1  // a key that's held, or a thumb that's sliding
  tap        | 100       | 1
  new_word   | 100       | 2
  new_phrase | 100       | 3
  switch     | 200       | 2  // between typing, erasing and moving
  notice     | 200       | 2  // on seeing a slip
  disbelief  | 400       | 2  // on seeing an autocorrection, which the audience has to read too
  regret     | 300       | 3
  hover      | 200       | 3  // over the send button
  idle       | 0         | 3  // for a cue that isn't the typist's own
}

table usual_ms(beat: Beat, mood: Mood) -> Int {
  :instant         | _ => 0
  :repeat          | _ => mood.key_ms / 2
  :tap             | _ => mood.key_ms
  :new_word        | _ => mood.key_ms * 3 / 2
  :new_phrase      | _ => mood.key_ms * 3
  :switch          | _ => mood.key_ms * 5 / 2
  :notice          | _ => mood.key_ms * 7 / 2
  :disbelief       | _ => 500 + mood.key_ms * 4
  :regret or :idle | _ => mood.regret_ms
  :hover           | _ => mood.hover_ms
}

fn beat_between(previous: Stroke?, stroke: Stroke) -> Beat {
  if stroke.reason is :repair and previous?.reason == :slip { return :notice }
  if stroke.reason is :repair and previous?.reason == :autocorrect { return :disbelief }
  match (previous?.action, stroke.action) {
    (_, :send) => :hover
    (_, :receive(_) | :end) => :idle
    (none | some(:draft), _) | (_, :start) => :regret
    (_, :draft) | (some(:autocorrect(_, _)), _) => :instant
    (some(:backspace), :backspace) | (some(:cursor(_)), :cursor(_)) => :repeat
    (some(:key(" ")), :key(_)) => :new_word
    (some(:key("." | "," | "?" | "!" | "…")), :key(_)) => :new_phrase
    (some(:key(_)), :key(_) | :autocorrect(_, _)) => :tap
    else => :switch
  }
}

// The frames before the stroke `at` when the typist is at top speed. A stroke is made in the mood
// of the draft that it leads to, or after the last draft, in the mood of the cue. A hold runs
// alongside the pause after its draft, and the pause before a start isn't taken again after it.
pub spec fn rushed_gap(strokes: [Stroke], at: Int, task: Task) -> Int {
  require 0 <= at < strokes.size

  if at == 0 and task.above.opening is :started { return 0 }
  mood =
    task.drafts.get(strokes[..at].count(stroke => stroke.action is :draft))?.mood else task.cue_mood
  max(
    task.rate.frames_in(mood.rush_ms * beat_between(strokes.get(at - 1), strokes[at]).rush / 100),
    hold_before(strokes, at, task),
  )
}

// The hold of the draft that was finished just before the stroke `at`, or 0 if there's none.
pub spec fn hold_before(strokes: [Stroke], at: Int, task: Task) -> Int {
  require 0 <= at < strokes.size

  if at == 0 { return task.above.opening.hold() }
  if strokes[at - 1].action is not :draft { return 0 }
  task.drafts.get(strokes[..at - 1].count(stroke => stroke.action is :draft))?.hold else 0
}

pub spec fn rushed_frames(strokes: [Stroke], task: Task) -> Int {
  range_list(0, strokes.size).sum(at => rushed_gap(strokes, at, task))
}

// The gap before each of a passage's strokes.
pub fn gaps(strokes: [Stroke], task: Task, edit rng: Rng) -> List<Gap> {
  claim result.size == strokes.size
  claim if task.above.opening is :started and strokes.size > 0 { result[0].most == 0 }

  // Luck has no part in the top speed.
  claim result.sum(gap => gap.least) == rushed_frames(strokes, task)
  claim every at in 0..strokes.size { result[at].least == rushed_gap(strokes, at, task) }

  var found = List<Gap>(), drafts_done = 0, hold = task.above.opening.hold()
  for at, stroke in strokes {
    invariant found.size == at and drafts_done == strokes[..at].count(done => done.action is :draft)
    invariant if at < strokes.size { hold == hold_before(strokes, at, task) }
    invariant every i in 0..at { found[i].least == rushed_gap(strokes, i, task) }

    mood = task.drafts.get(drafts_done)?.mood else task.cue_mood
    beat = beat_between(strokes.get(at - 1), stroke)
    percent = 100 + rng.between(-mood.unevenness, mood.unevenness)
    least = task.rate.frames_in(mood.rush_ms * beat.rush / 100)
    usual = max(task.rate.frames_in(usual_ms(beat, mood) * percent / 100), least)
    found.push(
      if at == 0 and task.above.opening is :started {
        Gap { least: 0, usual: 0, most: 0 }
      } else {
        Gap { least, usual, most: usual * beat.stretch }.lasting(hold)
      }
    )

    hold = 0
    if stroke.action is :draft {
      hold = task.drafts[drafts_done].hold else 0
      drafts_done += 1
    }
  }

  found
}

// Each gap's share of the time that's left over when the pauses have grown as far as they go.
// It passes before the first stroke or, after a start, before the cue. But a cued draft shouldn't
// stand finished early, so on the way from a start to one, it goes to the pauses if there are any.
pub fn shares(strokes: [Stroke], gaps: [Gap], task: Task) -> List<Int> {
  claim if task.above.opening is :started and strokes.size > 1 { result[0] == 0 }

  if task.above.opening is :started and task.cue is :draft {
    pauses = List.filled_by(strokes.size, at => {
      if at > 0 and is_pause(strokes[at - 1], strokes[at]) { gaps[at].most } else { 0 }
    })

    if pauses.sum() > 0 { return pauses }
  }

  waiting = if task.above.opening is :started { strokes.size - 1 } else { 0 }
  List.filled_by(strokes.size, at => if at == waiting { 1 } else { 0 })
}

// Whether the typist is between words or between drafts. A slip onto a mark doesn't end a word, and
// nor do the marks inside "1,000" or "what?!".
fn is_pause(previous: Stroke, stroke: Stroke) -> Bool {
  previous.reason is :script | :repair and match (beat_between(previous, stroke), stroke.action) {
    (:new_word | :regret, _) => true
    (:new_phrase, :key(next)) => next.chars.any(char => char == ' ' or unicode.is_letter(char))
    else => false
  }
}

// How long a passage's strokes take at top speed.
pub fn fewest_frames(strokes: [Stroke], task: Task) -> Int {
  claim result == rushed_frames(strokes, task)

  var rng = random.new(0)
  gaps(strokes, task, edit rng).sum(gap => gap.least)
}
