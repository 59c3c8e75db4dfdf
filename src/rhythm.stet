// How long the typist takes over each stroke.
import random { Rng }
import ./frames { Rate }
import ./mood { Mood }
import ./recording { Stroke }
import ./scene { Passage }
import ./schedule { Gap }

// What goes on before a stroke. `rush` is a percentage of the mood's `rush_ms`, and `stretch` is
// how many times longer than usual it may get when there's time to spare.
table Beat   | rush: Int | stretch: Int {
  instant    | 0         | 1
  repeat     | 50        | 1  // a key that's held, or a thumb that's sliding
  tap        | 100       | 1
  new_word   | 100       | 2
  new_phrase | 100       | 3
  switch     | 200       | 2  // between typing, erasing and moving
  notice     | 200       | 2  // on seeing a slip
  disbelief  | 400       | 2  // on seeing an autocorrection, which the audience has to read too
  regret     | 300       | 3
  hover      | 200       | 3  // over the send button
  wait       | 0         | 3  // for a cue that isn't the typist's own
}

table usual_ms(beat: Beat, mood: Mood) -> Int {
  :instant         | _ => 0
  :repeat          | _ => mood.key_ms / 2
  :tap             | _ => mood.key_ms
  :new_word        | _ => mood.key_ms * 3 / 2
  :new_phrase      | _ => mood.key_ms * 3
  :switch          | _ => mood.key_ms * 5 / 2
  :notice          | _ => mood.key_ms * 7 / 2
  :disbelief       | _ => 500 + mood.key_ms * 4
  :regret or :wait | _ => mood.regret_ms
  :hover           | _ => mood.hover_ms
}

fn beat_between(previous: Stroke?, stroke: Stroke) -> Beat {
  if stroke.reason is :repair and previous?.reason == :slip { return :notice }
  if stroke.reason is :repair and previous?.reason == :autocorrect { return :disbelief }
  match (previous?.action, stroke.action) {
    (_, :send) => :hover
    (_, :receive(_) | :end) => :wait
    (none | some(:hold), _) => :regret
    (_, :hold) | (some(:autocorrect(_, _)), _) => :instant
    (some(:backspace), :backspace) | (some(:cursor(_)), :cursor(_)) => :repeat
    (some(:key(" ")), :key(_)) => :new_word
    (some(:key("." | "," | "?" | "!" | "…")), :key(_)) => :new_phrase
    (some(:key(_)), :key(_) | :autocorrect(_, _)) => :tap
    else => :switch
  }
}

// The gap before each of a passage's strokes. Its `least` doesn't depend on `rng`.
pub fn gaps(strokes: [Stroke], passage: Passage, rate: Rate, edit rng: Rng) -> List<Gap> {
  claim result.size == strokes.size

  var found = List<Gap>(), drafts_done = 0
  for at, stroke in strokes {
    mood = passage.drafts.get(drafts_done)?.mood else passage.mood
    beat = beat_between(strokes.get(at - 1), stroke)
    percent = 100 + rng.between(-mood.unevenness, mood.unevenness)
    least = rate.frames_in(mood.rush_ms * beat.rush / 100)
    usual = max(rate.frames_in(usual_ms(beat, mood) * percent / 100), least)
    found.push(Gap { least, usual, most: usual * beat.stretch })
    if stroke.action is :hold { drafts_done += 1 }
  }

  found
}
