// Invents slips onto nearby keys.
import random { Rng }
import ./field { Glyph }
import ./keyboard { Layout }
import ./mood { Mood }

// What gets typed in place of `upcoming` before the typist notices a slip, or none if its first key
// has no neighbors.
pub fn invent(layout: Layout, upcoming: [Glyph], mood: Mood, edit rng: Rng) -> List<Glyph>? {
  require upcoming.size > 0
  claim if result is some(typed) { typed.size > 0 and layout.is_slip(upcoming[0], typed[0]) }

  wrong = try rng.choice(layout.neighbors(upcoming[0]))

  // Now and then the thumb hits the right key as well.
  rest = if rng.below(4) == 0 { upcoming } else { upcoming[1..] }
  var typed: List<Glyph> = [wrong]
  typed.extend(run_on(rest, mood, edit rng))
  typed
}

// As much of `upcoming` as the typist gets through before noticing a mistake.
pub fn run_on(upcoming: [Glyph], mood: Mood, edit rng: Rng) -> List<Glyph> {
  upcoming.first_items(rng.between(0, mood.run_on)).list()
}
