// Frames and frame rates.

// Nine digits are over a year of film, and keep the arithmetic on times far from overflow.
pub type Frame = Int where 0 <= it <= 999_999_999

// How long something lasts, such as a hold or the dots.
pub type FrameCount = Int where 1 <= it <= 999_999_999

type Thousandths = Int where 1_000 <= it <= 1_000_000

// Frames a second, kept in thousandths so that 23.976 is exact.
pub type Rate { thousandths: Thousandths = 24_000 }

pub fn Rate.standard() -> Rate { Rate {} }

pub fn Rate.parse(text: Str) -> Rate? {
  (whole, fraction) = text.cut('.')
  decimals = fraction else "0"
  if whole.is_empty() or not (1 <= decimals.size <= 3) { return none }
  thousandths = try "{whole}{decimals.pad_end(3, '0')}".parse_digits(10)
  Rate { thousandths: try Thousandths.of(thousandths) }
}

// The nearest number of frames, but at least one, so that every stroke can be seen.
pub fn Rate.frames_in(self, ms: Int) -> Int {
  claim result >= 1

  max((ms * @thousandths + 500_000) / 1_000_000, 1)
}

// When a frame begins, to the nearest millisecond.
pub fn Rate.seconds_at(self, frame: Int) -> Text {
  ms = (frame * 1_000_000 + @thousandths / 2) / @thousandths
  "{ms / 1000}.{(ms % 1000).zero_pad(3)}"
}

// When the picture changes for a frame, in microseconds. It's a quarter of a frame early, so that a
// renderer that seeks to the frame's start sees the change however it rounds.
pub fn Rate.change_micros(self, frame: Int) -> Int {
  if frame == 0 { 0 } else { (4 * frame - 1) * 250_000_000 / @thousandths }
}

expect Rate.parse("25")?.change_micros(2) == 70_000
expect Rate.parse("23.976")?.seconds_at(240) == "10.010"
expect Rate.parse("25")?.frames_in(150) == 4 and Rate.parse("1")?.frames_in(150) == 1

expect ["", "0.5", ".5", "24.", "24.0001", "-24", "1001", "fast"].all(
  text => Rate.parse(text) is none
)
