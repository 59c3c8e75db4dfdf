// Puts the strokes and the dots of a whole scene in one order, for both the log and the screen.
import ./performance { Take }
import ./recording { Stroke }

pub type Event =
  | stroke(read Stroke)
  | dots  // The other person's dots appear.

// Each event and its frame, from first to last. Dots that share a stroke's frame come after it.
pub fn events(takes: [Take]) -> List<(Int, Event)> {
  var found = List<(Int, Event)>()
  for played in takes {
    for at, stroke in played.recording.strokes {
      if played.dots is some(dots) and dots.before == at { found.push((dots.frame, :dots)) }
      found.push((played.frames[at], :stroke(stroke)))
    }
  }

  found
}
