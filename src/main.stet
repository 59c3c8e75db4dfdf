// hesitate SCENE --svg FILE --log FILE
import cli
import file_changes
import file_details
import io
import system
import ./key_log
import ./performance { Take, TooLate }
import ./picture
import ./scene { Passage, ScriptError }
import ./screen
import ./typist { Manner }

// Animates someone typing, regretting and rewriting the messages in SCENE.
data Options {
  scene: cli.File,
  svg: cli.File,  // where to save the animation
  log: cli.File,  // where to save the keystroke log, as CSV
  seed: Int = 1,  // another number gives another take
}

Options is cli.Cli {
  scene as "SCENE", svg as "--svg FILE", log as "--log FILE", seed as "--seed N"
}

// Nothing is saved until both names have been found not to be the scene's, and every cue is made.
claim before io.save_or_print(out, _) {
  any io.read_text(source, _) returned _ {
    out is some(path) and is_same(source, path) returned false
  } and performance.perform returned _
}

claim before file_changes.save_by_writer(path, _, _) {
  any io.read_text(source, _) returned _ { is_same(source, path) returned false }
    and performance.perform returned _
}

// A Writer can only come from `save_by_writer`, so it writes to a name that was checked.
claim never uses files except [
  files.read,
  io.save_or_print,
  file_changes.save_by_writer,
  file_changes.Writer.add,
  file_changes.Writer.sync,
]

// The take depends on nothing but the command line and the scene.
claim never uses Clock
claim never uses Random

data Failure { exit_code: u8, message: Text }

const too_late: u8 = 1
const bad_input: u8 = 2
const not_saved: u8 = 3

fn lateness(late: TooLate) -> Text {
  "line {late.passage.line}: the typist can't get there in time for frame {late.passage.frame}. "
    + "The earliest is frame {late.earliest}"
}

// What the typist gave up to make a cue.
table sacrifice(manner: Manner) -> Str? {
  :natural                       => none
  :careful                       => "some slips"
  :steady                        => "slips"
  :flawless or :direct or :blunt => "slips and autocorrections"
}

// The note on dots that didn't get all of their frames.
fn shortfall(passage: Passage, played: Take) -> Text? {
  dots = try passage.dots
  first = played.dots?.frame else passage.frame
  got = passage.frame - first
  if got == dots.frames { return none }
  "line {dots.line}: the dots got {got} of {dots.frames} frames, "
    + "as they can't begin before frame {first}"
}

fn check_names_differ(options: Options) {
  (source, svg, log) = (options.scene.path(), options.svg.path(), options.log.path())
  if is_same(source, svg) or is_same(source, log) or is_same(svg, log) {
    fail Failure {
      exit_code: bad_input,
      message: "SCENE, --svg and --log have to be different files",
    }
  }
}

// Files that don't exist yet are compared by where they'd be saved.
fn is_same(first: Path, second: Path) -> Bool {
  if io.stat(first) is not none or io.stat(second) is not none {
    return io.is_same_file(first, second)
  }

  (one, other) = (file_details.resolve_link(first), file_details.resolve_link(second))
  io.is_within(one, other) and io.is_within(other, one)
}

// Neither file is replaced until both are on the disk, so that a bad name or a full disk doesn't
// leave one take's log beside another's SVG.
fn save(svg_path: Path, svg: Str, log_path: Path, log: Str) {
  var is_file = false
  file_changes.save_by_writer(svg_path, out => {
    is_file = true
    out.add(svg)
    out.sync()
    io.save_or_print(log_path, add => add(log))
  }) catch e {
    // These are how a pipe, a device or a link to one is refused. It can only be written directly.
    if is_file or e.reason is not :invalid | :not_file | :denied { fail e }
    io.save_or_print(svg_path, add => add(svg))
    io.save_or_print(log_path, add => add(log))
  }
}

fn run(options: Options) {
  text = {
    contents = io.read_text(options.scene.path())
    check_names_differ(options)
    contents
  } catch io.Error(e) {
    fail Failure { exit_code: bad_input, message: "{e}" }
  }

  script = scene.parse(text) catch ScriptError(e) {
    fail Failure { exit_code: bad_input, message: "line {e.line}: {e.message}" }
  }

  takes = performance.perform(script, options.seed) catch TooLate(late) {
    fail Failure { exit_code: too_late, message: lateness(late) }
  }

  svg = picture.draw(script, screen.film(takes, script.rate))
  log = key_log.write(takes, script.rate)
  {
    save(options.svg.path(), svg, options.log.path(), log)

    // On a disk that ignores case, two new names may only now be seen to be one file.
    check_names_differ(options)
  } catch io.Error(e) {
    fail Failure { exit_code: not_saved, message: "{e}" }
  }

  for at, passage in script.passages {
    if shortfall(passage, takes[at]) is some(note) { io.print_error("hesitate: {note}") }
    if passage.drafts.size > 0 and sacrifice(takes[at].manner) is some(lost) {
      io.print_error(
        "hesitate: line {passage.line}: frame {passage.frame} is tight, so {lost} were left out"
      )
    }
  }
}

fn main() -> u8 {
  options = cli.read<Options>("hesitate") catch e { return cli.report(e) }
  run(options) catch failure {
    return io.report(failure.exit_code, "hesitate: {system.unquoted_line(failure.message)}")
  }

  0
}
