import unicode
import ./mood { Mood }
import ./pipeline { takes_of }
import ./samples { Fps, Piece, Sample, phrase, refusal }

// The frame that the command suggests when the script's last cue is too early.
fn earliest_frame(script: Str, seed: Int = 1) -> Int {
  refusal(script, seed) else panic("the typist made it")
}

fn Take.duration(self) -> Int { @frames[@frames.size - 1] - @frames[0] }

const regret = "draft: You never told me that it mattered\ndraft: I never told me that it mattered"

test "the earliest frame can be made, and the one before it can't" (mood: Mood, seed: Int) {
  script = "fps: {each("1", "24", "59.94")}\nreceive 0: Well?\nmood: {mood.name}\n{regret}\nsend"
  earliest = earliest_frame("{script} 1")
  expect takes_of("{script} {earliest}", seed)[1].frames.last() == earliest
  expect earliest_frame("{script} {earliest - 1}", seed) == earliest
}

test "after any scene, the frame that's named is the first that works, whatever the seed" (
  sample: Sample,
  drafts: [List<Piece>; 2],
  seed: Int,
  spare: u16,
) {
  staged = sample.stage()
  (first, second) = ("draft: {phrase(drafts[0])}", "{phrase(drafts[1])}?")
  (cue, rest) = each(
    ("draft: {second}\nsend", ""),
    ("draft", ": {second}"),
    ("hold for 30\nstart", "\ndraft 999999999: {second}"),
  )
  script = "{staged.script}{first}\n{cue}"
  earliest = earliest_frame("{script} {staged.frame + 1}{rest}", sample.seed)
  expect refusal("{script} {earliest - 1}{rest}", seed) == earliest
  expect refusal("{script} {earliest}{rest}", seed) is none
  expect refusal("{script} {earliest + spare}{rest}", seed) is none
}

// The proofs take the top speed from the code. These are the figures that README.md gives.
table top_speed_ms(mood: Mood) -> Int {
  :calm          => 85
  :nervous       => 80
  :sad or :tipsy => 125
  :angry         => 50
}

// The frames that so many half keystrokes take at top speed.
fn halves(count: Int, mood: Mood, thousandths: Int) -> Int {
  ms = top_speed_ms(mood) * count / 2
  max((ms * thousandths + 500_000) / 1_000_000, 1)
}

test "the earliest frame for typing, deleting and typing again is what README.md works out to" (
  first: List<Piece>,
  second: List<Piece>,
  moods: [Mood; 4],
  fps: Fps,
) {
  [typing, deleting, retyping, sending] = moods
  (regretted, sent) = ("{phrase(first)}!", "{phrase(second)}?")
  script = """
    fps: {fps.text}
    mood: {typing.name}
    draft: {regretted}
    mood: {deleting.name}
    draft:
    mood: {retyping.name}
    draft: {sent}
    mood: {sending.name}
    send 0
    """
  run = [(regretted, typing, 2), (regretted, deleting, 1), (sent, retyping, 2)]
  drafting = run.sum(((text, mood, pace)) => {
    keys = unicode.grapheme_count(text)
    halves(6, mood, fps.thousandths) + (keys - 1) * halves(pace, mood, fps.thousandths) + 1
  })

  expect earliest_frame(script) == drafting + halves(4, sending, fps.thousandths) - 1
}

// This and the next two tests revise once, with the cursor at the end of the field. From the middle
// a cue can be refused by a few frames, as README.md says.
test "a cue isn't refused if there's time to delete the draft and type the next afresh" (
  first: List<Piece>,
  second: List<Piece>,
  mood: Mood,
  fps: Fps,
) {
  setup = "fps: {fps.text}\nmood: {mood.name}\ndraft: {phrase(first)}\nreceive 500000: ?\n"
  ending = "draft: {phrase(second)}?\nsend 500001"
  expect earliest_frame("{setup}{ending}") <= earliest_frame("{setup}draft:\n{ending}")
}

// Some text that a revision keeps, and then a word that it changes.
data Hop { kept: Length, removed: Length, added: Length }
type Length = Int where 0 <= it <= 12
type WholeRate = Int where 1 <= it <= 120

// Works out from README.md's speeds when backspacing to the first change and retyping would finish.
fn check_against_retyping(hops: [Hop], mood: Mood, fps: Int) {
  var first = "", second = ""
  for hop in hops {
    first += "-{"k".repeat(hop.kept)} {"r".repeat(hop.removed)}"
    second += "-{"k".repeat(hop.kept)} {"a".repeat(hop.added)}"
  }

  (regretted, sent) = ("{first}!", "{second}?")
  shared = regretted.bytes.common_prefix(sent.bytes).size
  rate = fps * 1000
  erasing = halves(6, mood, rate) + (regretted.size - shared - 1) * halves(1, mood, rate)
  typing = halves(4, mood, rate) + (sent.size - shared - 1) * halves(2, mood, rate)
  setup = "fps: {fps}\nmood: {mood.name}\ndraft: {regretted}\nreceive 500000: ?\n"
  expect earliest_frame("{setup}draft: {sent}\nsend 500001")
    <= 500_000 + erasing + typing + 1 + halves(4, mood, rate)
}

test "a cue isn't refused if there's time to backspace to the first change and retype" (
  hops: List<Hop>,
  mood: Mood,
  fps: WholeRate,
) {
  check_against_retyping(hops.first_items(12), mood, fps)
}

// Rounding favors retyping only at a few rates and spacings, which a random draw seldom meets.
test "there's always time to retype if README.md says so, at every rate and spacing" {
  set_time_limit(120s)
  (mood, kept) = (each(Mood.all), each(0..=8))
  hops = List.filled(8, Hop { kept, removed: 8, added: 8 })
  for fps in 1..=60 { check_against_retyping(hops, mood, fps) }
}

test "a cue isn't refused for want of time to hop between many changes" {
  first = "furious and so and so and furious and absolutely and heartbroken"
  second = "I and absolutely and disappointed and selfish and I and so"
  setup = "fps: 15\nmood: calm\ndraft: {first}\nreceive 1000: ?\n"
  ending = "draft: {second}\nsend 1133"
  expect refusal("{setup}draft:\n{ending}", 1) is none
  expect refusal("{setup}{ending}", 1) is none
}

test "top speed is two frames a key for a nervous typist at 24 fps" {
  // 6 frames to begin, 2 for the second key, 1 to stop and 4 to reach the button, from frame -1.
  expect earliest_frame("draft: hi\nsend 0") == 12
}

test "at top speed, each part of a revision takes what README.md says" {
  script =
    "fps: 1000\ndraft: It was all my fault\nreceive 9000: ?\ndraft: He was all my fault\nsend"
  played = takes_of("{script} {earliest_frame("{script} 9001")}")[1]

  // Five steps of the cursor, two backspaces, two keys, the draft and the send.
  expect List.filled_by(
    played.frames.size,
    at => played.frames[at] - (played.frames.get(at - 1) else 9000),
  ) == [240, 40, 40, 40, 40, 160, 40, 160, 80, 1, 160]
}

test "a stubborn typist moves the cursor when there's no time to retype" {
  script = "mood: tipsy\n{regret}\nsend"
  expect takes_of("{script} {earliest_frame("{script} 1")}")[0].manner == :direct
  expect takes_of("{script} 5000")[0].manner != :direct
}

test "a mood lasts until the next one, and sets the pace" {
  angry = takes_of("mood: angry\n{regret}\nsend 9000")[0]
  sad = takes_of("mood: sad\n{regret}\nsend 9000")[0]
  turning = takes_of("mood: angry\n{regret}\nmood: sad\nsend 9000")[0]
  expect angry.duration() < turning.duration() < sad.duration()
}

test "a draft outlasts an interruption" {
  takes = takes_of("draft: wait\nreceive 100: Bye\nsend 200")
  expect takes[1].recording.initial.text() == "wait" and takes[1].frames == [200]
}

test "a seed repeats its take, and moving one cue leaves earlier messages alone" {
  first = takes_of("{regret}\nsend 400\ndraft: ok\nsend 500", 7)
  second = takes_of("{regret}\nsend 400\ndraft: ok\nsend 600", 7)
  expect first[0].frames == second[0].frames
  expect first[0].frames != takes_of("{regret}\nsend 400", 8)[0].frames
}

test "mistakes are given up before a cue is" {
  script = "mood: angry\nwords: worry lorry\ndraft: {"so sorry ".repeat(40)}\nsend"
  earliest = earliest_frame("{script} 1")
  manners = List.filled_by(earliest / 5, n => takes_of("{script} {earliest + 10 * n}")[0].manner)
  expect manners.chunks_by(manner => manner).map(run => run[0])
    == [:flawless, :steady, :careful, :natural]
}

test "a listed word that there's no time for is saved for later, and used once" {
  first = "words: worry\ndraft: sorry\nsend"
  cue = earliest_frame("{first} 1")
  takes = takes_of("{first} {cue}\ndraft: sorry\nsend 500\ndraft: sorry\nsend 900")
  expect takes.map(
    played => played.recording.strokes.count(stroke => stroke.action is :autocorrect(_, _))
  ) == [0, 1, 0]
}

test "at top speed, the longer of a hold and the pause after its draft counts" {
  // At 25 fps, a nervous typist finishes this draft on frame 8.
  first = each("draft: Hi", "draft 8: Hi")
  (next, rest, pause, after) = each(
    ("send", "", 4, 0),
    ("receive", ": ?", 1, 0),
    ("end", "", 1, 0),
    ("draft", ": Hi", 6, 0),
    ("draft", ": Hi!", 6, 1),
    ("start", "\nmood: sad\ndraft 999999999: Hi!", 9, 0),
  )
  for hold in [2, 3, 4, 5, 6, 7, 9, 10, 50, 999_999_990] {
    script = "fps: 25\n{first}\nhold for {hold}\n{next}"
    earliest = 8 + max(hold, pause) + after
    expect earliest_frame("{script} {earliest - 1}{rest}") == earliest
  }
}

test "with time to spare, a hold isn't added to the pause after its draft, or stretched" (
  seed: Int,
) {
  plain = takes_of("draft: Hi\nsend 9000", seed)[0]
  expect takes_of("draft: Hi\nhold for 20\nsend 9000", seed)[0].frames == plain.frames

  held = takes_of("draft: Hi\nhold for 1000\nsend 9000", seed)[0]
  expect held.frames.last_items(2) == [8000, 9000]
}

test "an earliest frame is named even if it's too late to be cued" {
  expect earliest_frame("draft 100: Hi\nhold for 999999999\nsend 999999999") == 1_000_000_099
}

test "a draft's first keystroke takes no more time after a start" (mood: Mood, fps: Fps) {
  setup = "fps: {fps.text}\nmood: {mood.name}"
  first_key = earliest_frame("{setup}\nreceive 0: ?\ndraft 1: a") - 1
  expect first_key == halves(6, mood, fps.thousandths)
  expect refusal("{setup}\nreceive 0: ?\nstart {first_key}\ndraft {first_key + 1}: a", 1) is none
}
