// Works through a passage's drafts, key by key.
import random { Rng }
import ./autocorrect { Autocorrect }
import ./field { Field, Glyph, is_apostrophe, is_wordlike }
import ./keyboard { Layout }
import ./mood { Mood }
import ./recording { Recording }
import ./revision
import ./scene { Cue, Draft }
import ./slips

// The ways to play a passage, from the one that's best to watch to those that are quickest.
pub table Manner | slip_percent: Int | has_autocorrect: Bool {
  natural        | 100               | true
  careful        | 40                | true
  steady         | 0                 | true
  flawless       | 0                 | false
  direct         | 0                 | false
  blunt          | 0                 | false
}

pub fn Manner.makes_mistakes(self) -> Bool { @slip_percent > 0 or @has_autocorrect }

// One attempt at a passage.
pub data Typist { manner: Manner, layout: read Layout, autocorrect: Autocorrect, rng: Rng }

// How many good glyphs the typist would rather retype than move the cursor. Whatever the mood, a
// direct typist moves it past all but a few, and a blunt one never moves it between changes.
fn Manner.patience(self, mood: Mood, field: Field) -> Int {
  match self {
    :natural | :careful | :steady | :flawless => mood.patience
    :direct => 2
    :blunt => field.before.size + field.after.size
  }
}

// What's in the field when the cue after `drafts` comes.
pub spec fn last_draft(initial: Field, drafts: [Draft]) -> [Glyph] {
  if drafts.size == 0 { initial.before + initial.after } else { drafts[drafts.size - 1].glyphs }
}

// Replaying the recording shows the drafts and the cue, and no others. If the cue is to send, it
// sends the last draft, and otherwise it leaves that in the field. A cued draft is its own cue.
pub spec fn follows_script(recording: Recording, drafts: [Draft], cue: Cue) -> Bool {
  message = last_draft(recording.initial, drafts)
  left = recording.field.before + recording.field.after
  recording.drafts() == drafts.map(draft => draft.glyphs)
    and (if cue is :draft {
      recording.cues().size == 0
    } else {
      recording.cues() == [cue.action()]
    })
    and if cue is :send {
      recording.sent() == [message] and left.size == 0
    } else {
      recording.sent().size == 0 and left == message
    }
}

pub fn Typist.play(edit self, initial: Field, drafts: [Draft], cue: Cue) -> Recording {
  require cue is not :draft or drafts.size > 0
  claim result.initial == initial and follows_script(result, drafts, cue)
  claim result.strokes.last()?.action == cue.action()

  var recording = Recording(initial)
  for at, draft in drafts {
    invariant recording.initial == initial
      and recording.sent().size == 0
      and recording.cues().size == 0
    invariant recording.drafts() == drafts[..at].map(done => done.glyphs)

    @revise(edit recording, draft)
    recording.add(:draft, :script)
  }

  if cue is not :draft { recording.add(cue.action(), :script) }
  recording
}

fn Typist.revise(edit self, edit recording: Recording, draft: Draft) {
  claim recording.field.before + recording.field.after == draft.glyphs
  claim recording.only_edited_since(old recording)

  patience = @manner.patience(draft.mood, recording.field)
  for step in revision.plan(recording.field, draft.glyphs, patience) {
    @rewrite(edit recording, step.spared, draft.glyphs[..step.finished], draft.mood)
  }

  // The plan is only advice. This makes the draft exact whatever it said, so it needs no proof.
  if recording.field.glyphs() != draft.glyphs {
    @rewrite(edit recording, 0, draft.glyphs, draft.mood)
  }
}

// Replaces all but the last `spared` glyphs with `wanted`.
fn Typist.rewrite(edit self, edit recording: Recording, spared: Size, wanted: [Glyph], mood: Mood) {
  claim recording.field.before == wanted and recording.field.after.size == spared
  claim recording.only_edited_since(old recording)

  recording.glide_to(recording.field.before.size + recording.field.after.size - spared)
  recording.erase_toward(wanted, :script)
  for at in recording.field.before.size..wanted.size {
    // Every mistake is repaired before the next glyph is typed.
    invariant recording.field.before == wanted[..at] and recording.field.after.size == spared

    if @slip(wanted[at..], mood) is some(typed) {
      recording.type_out(typed, :slip)
      recording.repair(wanted[..at + 1])
    } else {
      recording.add(:key(wanted[at]), :script)
    }

    if @manner.has_autocorrect { @fight_autocorrect(edit recording, wanted[at + 1..], mood) }
  }
}

// If a word has just been finished, the phone may swap it, and the typist then puts it back.
fn Typist.fight_autocorrect(edit self, edit recording: Recording, upcoming: [Glyph], mood: Mood) {
  claim recording.field == old recording.field and recording.only_edited_since(old recording)

  size = finished_word_size(recording.field, upcoming)
  if size == 0 { return }
  swapped = @autocorrect.swap(recording.field.before.last_items(size)) else return
  meant = copy recording.field.before
  recording.add(:autocorrect(size, swapped), :autocorrect)

  // It's the space or the mark after a word that sets autocorrect off, so that's always typed.
  if not upcoming.is_empty() {
    recording.add(:key(upcoming[0]), :autocorrect)
    recording.type_out(slips.run_on(upcoming[1..], mood, edit @rng), :autocorrect)
  }

  recording.repair(meant)
}

// The size of the word that ends at the cursor, or 0 if there's none or it isn't finished.
fn finished_word_size(field: Field, upcoming: [Glyph]) -> Size {
  if field.before.last() is some(last) and is_apostrophe(last) { return 0 }
  following = upcoming.first_where(glyph => not is_apostrophe(glyph))
    else field.after.first_where(glyph => not is_apostrophe(glyph))
  if following is some(next) and is_wordlike(next) { return 0 }
  field.word_so_far().size
}

fn Typist.slip(edit self, upcoming: [Glyph], mood: Mood) -> List<Glyph>? {
  if @rng.below(1000 * 100) >= mood.slips * @manner.slip_percent { return none }
  slips.invent(@layout, upcoming, mood, edit @rng)
}
