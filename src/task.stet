// What the typist has to go on, in one passage.
import ./field { Field }
import ./frames { Rate }
import ./keyboard { Layout }
import ./mood { Mood }
import ./scene { Cue, Draft, Opening }

// What the passage above left behind: the field, the frame of its cue, and how the next passage has
// to open. The defaults are for a scene's first passage.
pub data Handover { field: Field = Field {}, frame: Int = -1, opening: Opening = :free }

// What a passage asks, and what the one above left behind. The seed and the frame of the passage's
// own cue are left out on purpose, so that the earliest frame can't depend on them.
pub data Task {
  drafts: [Draft],
  cue: Cue,
  cue_mood: Mood,
  layout: read Layout,
  rate: Rate,
  above: Handover,
}
