// The drawings that Undo and Redo go to. Sequins go on swinging after a hand has lifted, so the
// latest step is left open until something else is done. Each method is told the drawing `now`.
import extra/undo
import ./drawing { Drawing }

pub type Steps {
  history: undo.History<Drawing> = undo.History<Drawing>.new(),
  // The drawing from before the step that's open.
  start: Drawing? = none,
}
  claim @history.max_steps >= 50

pub fn Steps.new() -> Steps { Steps {} }

// Whether there's an open step that counts.
pub fn Steps.has_changed(self, now: Drawing) -> Bool { @start is some(start) and start != now }

pub fn Steps.can_undo(self, now: Drawing) -> Bool { @has_changed(now) or @history.can_undo() }
pub fn Steps.can_redo(self, now: Drawing) -> Bool { not @has_changed(now) and @history.can_redo() }

pub fn Steps.begin(edit self, now: Drawing) {
  @close(now)
  @start = now
}

// These two return the drawing to go to, or none if they have nothing to do.
pub fn Steps.undo(edit self, take now: Drawing) -> Drawing? {
  if not @can_undo(now) { return none }
  @close(now)
  @history.undo(edit now)
  now
}

pub fn Steps.redo(edit self, take now: Drawing) -> Drawing? {
  if not @can_redo(now) { return none }
  @close(now)
  @history.redo(edit now)
  now
}

fn Steps.close(edit self, now: Drawing) {
  if @start.take() is some(start) and start != now { @history.record(start) }
}

// This is only here for its claim. Whatever came earlier, Undo gives the drawing from before a
// step, and Redo the one from after it.
pub fn undone_and_redone(
  take steps: Steps,
  before: Drawing,
  after: Drawing,
) -> (Drawing?, Drawing?) {
  require before != after
  claim result == (some(before), some(after))

  steps.begin(before)
  undone = steps.undo(after)
  (undone, steps.redo(before))
}
