// Where starts, holds, cued drafts and spare time put the rows of the log.
import unicode
import ./log_reader { Row, replay }
import ./mood { Mood }
import ./pipeline { log_of }
import ./samples { Keys, Piece, Sample, phrase }

test "the log of a held draft, and of a cued one that ends the scene" (seed: Int) {
  expect log_of("fps: 25\ndraft: Hi\nhold for 50\nsend 58\ndraft 67: Oh\n", seed) == """
    frame,seconds,event,text,number,reason
    5,0.200,key,H,,script
    7,0.280,key,i,,script
    8,0.320,draft,Hi,,script
    58,2.320,send,Hi,,script
    64,2.560,key,O,,script
    66,2.640,key,h,,script
    67,2.680,draft,Oh,,script

    """
}

test "the log of a start, a cued draft and a hold, all at top speed" (seed: Int) {
  expect log_of("fps: 25\nstart 50\ndraft 53: No\nhold for 40\ndraft: Ok\nsend 105\n", seed) == """
    frame,seconds,event,text,number,reason
    50,2.000,key,N,,script
    52,2.080,key,o,,script
    53,2.120,draft,No,,script
    93,3.720,backspace,,,script
    94,3.760,backspace,,,script
    98,3.920,key,O,,script
    100,4.000,key,k,,script
    101,4.040,draft,Ok,,script
    105,4.200,send,Ok,,script

    """
}

test "the log of a draft that waits in the field for a start" (seed: Int) {
  script = "fps: 25\nmood: sad\ndraft 12: Hi\nreceive 30: Well?\nstart 80\ndraft: Hi x\nsend 90\n"
  expect log_of(script, seed) == """
    frame,seconds,event,text,number,reason
    8,0.320,key,H,,script
    11,0.440,key,i,,script
    12,0.480,draft,Hi,,script
    30,1.200,receive,Well?,,script
    80,3.200,space,,,script
    83,3.320,key,x,,script
    84,3.360,draft,Hi x,,script
    90,3.600,send,Hi x,,script

    """
}

test "after a start, the time that's left over passes with the last draft in the field" (
  seed: Int,
) {
  script = """
    start 24
    draft: I'm sorry you feel that I missed your big night
    hold for 72
    draft: I'm sorry that I missed your big night
    {each("send 2000", "receive 2000: ?", "end 2000", "start 2000\ndraft 3000:")}
    """
  rows = replay(log_of(script, seed)).filter(row => row.frame <= 2000)
  held = rows.find_where(row => row.event == "draft") else panic("no draft")
  expect rows[0].frame == 24 and rows[held + 1].frame - rows[held].frame >= 72

  [finished, cue] = rows.last_items(2) else panic("expected two")
  expect finished.event == "draft" and finished.frame < 1200 and cue.frame == 2000
}

test "each draft in the log is timed as the scene directs" (sample: Sample) {
  staged = sample.stage()
  rows = replay(log_of(staged.script, sample.seed))
  draft_rows = List.filled_by(rows.size, at => at).filter(at => rows[at].event == "draft")
  expect draft_rows.size == staged.timings.size
  var started: Int? = none  // the row of the latest start
  for number, timing in staged.timings {
    at = draft_rows[number]
    expect rows[at + 1].frame - rows[at].frame >= timing.hold
    if timing.start is some(frame) {
      first =
        (rows[..at].find_last_where(row => row.event is "draft" | "send" | "receive") else -1) + 1
      expect rows[first].frame == frame and is_keystroke(rows[first])
      started = first
    }

    if timing.cue is some(frame) {
      expect rows[at].frame == frame

      // Unless the draft is a repeat, its last keystroke is just before.
      may_be_early = started is some(first)
        and not rows[first..at].any(row => row.event is "send" | "receive")
        and not List.filled_by(at - first, n => first + n).any(n => is_pause(rows[n], rows[n + 1]))
      if at > 0 and is_keystroke(rows[at - 1]) and not may_be_early {
        expect rows[at - 1].frame == frame - 1
      }

      started = none
    }
  }
}

fn is_keystroke(row: Row) -> Bool { row.event is "key" | "space" | "backspace" | "cursor" }

// The rule in NOTES.md for a pause between words or between drafts.
fn is_pause(row: Row, next: Row) -> Bool {
  if row.event == "draft" { return true }
  if row.reason is "slip" | "autocorrect" or next.event is not "key" | "space" { return false }
  is_mark = row.event == "key" and ".,?!…".contains(row.text)
  row.event == "space"
    or (is_mark and (next.event == "space" or next.text.chars.any(char => unicode.is_letter(char))))
}

fn gaps_of(rows: [Row]) -> List<Int> {
  List.filled_by(rows.size - 1, at => rows[at + 1].frame - rows[at].frame)
}

// With a message in place of the start, the same strokes are made, but the leftover passes before
// the first of them. So the gaps between them are those with no share of it.
test "after a start, only the gaps that get the leftover are longer than without it" (
  drafts: [List<Piece>; 2],
  suffix: u8,
  mood: Mood,
  layout: Keys,
  hold: u8,
  seed: Int,
) {
  last = "{phrase(drafts[0])}{["?!", ", oops", "…apple pope", "'s 1.5"][suffix % 4]}"
  regretted = if hold % 2 == 0 { "" } else { "draft: {phrase(drafts[1])}!\nhold for {hold}\n" }
  is_cued_draft = each(true, false)
  ending = if is_cued_draft { "draft 900000: {last}" } else { "draft: {last}\nsend 900000" }
  setup = "layout: {layout.setting}\nmood: {mood.name}\nwords: {samples.words.join(" ")}"
  body = "{regretted}{ending}"
  rows = replay(log_of("{setup}\nstart 50\n{body}", seed))
  plain = replay(log_of("{setup}\nreceive 50: ?\n{body}", seed))[1..]
  expect rows.map(row => row.field) == plain.map(row => row.field) and rows[0].frame == 50

  (gaps, usual) = (gaps_of(rows), gaps_of(plain))
  pauses = List.filled_by(gaps.size, at => is_cued_draft and is_pause(rows[at], rows[at + 1]))
  for at, gap in gaps {
    gets_leftover = if pauses.has(true) { pauses[at] } else { at == gaps.size - 1 }
    expect if gets_leftover { gap > usual[at] } else { gap == usual[at] }
  }
}

test "a word is never left half typed to fill the time before a cued draft" (seed: Int) {
  // On this layout, a slip can land on a comma or a full stop.
  script = "layout: dvorak\nmood: tipsy\nstart 50\ndraft 900000: {"people oppose ".repeat(6)}"
  rows = replay(log_of(script, seed))
  for at, gap in gaps_of(rows) {
    if gap > 100 {
      expect rows[at].field.join("").replace("people oppose ", "") is "" | "people "
    }
  }

  expect gaps_of(rows).last() == 1
}

test "a cued draft of one word stands finished early, after a start" (seed: Int) {
  rows = replay(
    log_of("start 50\ndraft 5000: {each("Sorry", "don't", "1,000", "What?!", "Well...")}", seed)
  )
  expect rows[0].frame == 50 and rows[rows.size - 2].frame < 500 and rows.last()?.frame == 5000
}
