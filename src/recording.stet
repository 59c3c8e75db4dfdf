// A list of strokes, kept beside the field that they lead to. All typing goes through a Recording,
// so what's proved here about the field is also true of a replay of the strokes.
import ./field { Action, Field, Glyph, after_cursor, before_cursor, is_possible }

// Why a stroke was made. Keys that are typed before a mistake is noticed share its reason.
pub type Reason = script | slip | autocorrect | repair

pub data Stroke { action: Action, reason: Reason }

// What someone sees who replays strokes: the field, each draft finished, each message sent, and
// each cue of any kind. A replay gets stuck at a stroke that has no meaning, such as a backspace
// with nothing to remove.
pub spec data Replay {
  is_stuck: Bool,
  before: List<Glyph>,
  after: List<Glyph>,
  drafts: List<List<Glyph>>,
  sent: List<List<Glyph>>,
  cues: List<Action>,
}

pub spec fn replay(initial: Field, strokes: [Stroke]) -> Replay {
  if strokes.size == 0 {
    return Replay {
      is_stuck: false,
      before: initial.before,
      after: initial.after,
      drafts: [],
      sent: [],
      cues: [],
    }
  }

  seen = replay(initial, strokes[..strokes.size - 1])
  action = strokes[strokes.size - 1].action
  if seen.is_stuck or not is_possible(seen.before, seen.after, action) {
    return Replay { ..seen, is_stuck: true }
  }

  Replay {
    is_stuck: false,
    before: before_cursor(seen.before, seen.after, action),
    after: after_cursor(seen.before, seen.after, action),
    drafts: if action is :draft { seen.drafts + [seen.before + seen.after] } else { seen.drafts },
    sent: if action is :send { seen.sent + [seen.before + seen.after] } else { seen.sent },
    cues: if is_cue(action) { seen.cues + [action] } else { seen.cues },
  }
}

spec fn is_cue(action: Action) -> Bool { action is :send | :receive(_) | :end | :start }

pub spec fn is_edit(action: Action) -> Bool {
  action is :key(_) | :backspace | :cursor(_) | :autocorrect(_, _)
}

// What a replay shows if its first stroke isn't an edit.
proof fn replay_of_first(initial: Field, strokes: [Stroke]) {
  require strokes.size > 0, not replay(initial, strokes).is_stuck
  decreases strokes.size

  spec seen = replay(initial, strokes)
  claim if strokes[0].action is :draft {
    seen.drafts.size > 0 and seen.drafts[0] == initial.before + initial.after
  }

  claim if is_cue(strokes[0].action) {
    seen.cues.size
      >= if strokes.size > 1 and is_cue(strokes[strokes.size - 1].action) { 2 } else { 1 }
  }

  if strokes.size > 1 { replay_of_first(initial, strokes[..strokes.size - 1]) }
}

pub type Recording {
  pub readonly initial: Field,  // as it was before the first stroke
  pub readonly strokes: List<Stroke> = [],
  pub readonly field: Field,
}
  claim not replay(@initial, @strokes).is_stuck
  claim @field.before == replay(@initial, @strokes).before
  claim @field.after == replay(@initial, @strokes).after

pub spec fn Recording.drafts(self) -> [List<Glyph>] { replay(@initial, @strokes).drafts }

pub spec fn Recording.sent(self) -> [List<Glyph>] { replay(@initial, @strokes).sent }

pub spec fn Recording.cues(self) -> [Action] { replay(@initial, @strokes).cues }

// If the first draft differs from the field, and no cue comes before the end, it begins with an
// edit.
pub proof fn Recording.begins_with_edit(self) {
  claim if @drafts().size > 0
      and @drafts()[0] != @initial.before + @initial.after
      and (@cues().size == 0
        or (@cues().size == 1 and is_cue(@strokes[@strokes.size - 1].action))) {
    @strokes.size > 1 and is_edit(@strokes[0].action)
  }

  if @strokes.size > 0 { replay_of_first(@initial, @strokes) }
}

// No draft was finished and no cue came between `earlier` and now.
pub spec fn Recording.only_edited_since(self, earlier: Recording) -> Bool {
  @initial == earlier.initial
    and @drafts() == earlier.drafts()
    and @sent() == earlier.sent()
    and @cues() == earlier.cues()
}

pub fn Recording.new(initial: Field) -> Recording {
  claim result.initial == initial and result.field == initial
  claim result.drafts().size == 0 and result.sent().size == 0 and result.cues().size == 0

  Recording { initial, field: initial }
}

pub fn Recording.add(edit self, action: Action, reason: Reason) {
  proved require is_possible(@field.before, @field.after, action)
  spec shown = old @field.before + old @field.after
  claim @initial == old @initial
  claim @strokes == old @strokes + [Stroke { action, reason }]
  claim @field.before == before_cursor(old @field.before, old @field.after, action)
  claim @field.after == after_cursor(old @field.before, old @field.after, action)
  claim @drafts()
    == if action is :draft { (old self).drafts() + [shown] } else { (old self).drafts() }
  claim @sent() == if action is :send { (old self).sent() + [shown] } else { (old self).sent() }
  claim @cues() == if is_cue(action) { (old self).cues() + [action] } else { (old self).cues() }

  @field.apply(action)
  @strokes.push(Stroke { action, reason })
}

pub fn Recording.type_out(edit self, glyphs: [Glyph], reason: Reason) {
  claim @field.before == old @field.before + glyphs
  claim @field.after == old @field.after and @only_edited_since(old self)

  for glyph in glyphs { @add(:key(glyph), reason) }
}

// Backspaces until what's before the cursor is the beginning of `wanted`, and no further.
pub fn Recording.erase_toward(edit self, wanted: [Glyph], reason: Reason) {
  claim @field.before.size <= wanted.size and @field.before == wanted[..@field.before.size]
  claim @field.after == old @field.after and @only_edited_since(old self)

  kept = wanted.common_prefix(@field.before).size
  while @field.before.size > kept {
    invariant kept <= @field.before.size and @field.before[..kept] == wanted[..kept]

    @add(:backspace, reason)
  }
}

// Backspaces and retypes until `wanted` is before the cursor.
pub fn Recording.repair(edit self, wanted: [Glyph]) {
  claim @field.before == wanted
  claim @field.after == old @field.after and @only_edited_since(old self)

  @erase_toward(wanted, :repair)
  @type_out(wanted[@field.before.size..], :repair)
}

// A thumb sliding on the space bar covers any distance in about the same time.
const glide_steps = 6

pub fn Recording.glide_to(edit self, position: Size) {
  require position <= @field.before.size + @field.after.size
  claim @field.before == (old @field.before + old @field.after)[..position]
  claim @field.after == (old @field.before + old @field.after)[position..]
  claim @only_edited_since(old self)

  for steps_left in reverse 1..glide_steps + 1 {
    invariant @field.before + @field.after == old @field.before + old @field.after

    distance = position - @field.before.size

    // Each step covers half of what's left, so the cursor slows as it arrives.
    next = if steps_left == 1 { position } else { position - distance / 2 }
    if distance != 0 { @add(:cursor(next), :script) }
  }
}
