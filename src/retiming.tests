// What stays as it is in the log when a cue or a hold is changed.
import ./pipeline { log_of }
import ./samples { Sample, is_cue, split_number, with_dots }

fn log_before(log: Str, frame: Int) -> List<Str> {
  log.lines()[1..].filter(row => (row.cut(',').0.to_int() else panic("no frame")) < frame)
}

// Making each number larger is enough, since making one smaller compares the same two scenes.
test "changing a cue's frame or a hold changes no row before the cue above it" (
  sample: Sample,
  dots: List<u8>,
  more: u8,
) {
  set_time_limit(120s)
  script = with_dots(sample.stage().script, dots)
  (lines, log) = (script.lines(), log_of(script, sample.seed))
  var above = 0
  for at, line in lines {
    (name, number, rest) = split_number(line) else continue

    // The cues below are spread out, so that the change leaves time for them.
    var changed = "{lines[..at].join("\n")}\n{name} {number + 1 + Int(more) * more}{rest}\n"
    for below, later in lines[at + 1..] {
      changed += if split_number(later) is some((cue, frame, text)) and is_cue(cue) {
        "{cue} {frame + (below + 1) * 1_000_000}{text}\n"
      } else {
        "{later}\n"
      }
    }

    expect log_before(log_of(changed, sample.seed), above) == log_before(log, above)
    if is_cue(name) { above = number }
  }
}
