// The drawings that Undo and Redo go to. Sequins go on swinging after a hand has lifted, so the
// latest step is left open until something else is done. `now` is the drawing as it stands.
import extra/undo
import ./drawing { Drawing }

// README.md promises that this many can be undone. Past that, the oldest is forgotten.
const steps_kept = 1000

pub type Activity = stroke | wave | showing

pub type Steps {
  history: undo.History<Drawing> = undo.History<Drawing>.new(max_steps: steps_kept),
  // The drawing from before the step that's open.
  start: Drawing? = none,
  // What that step is, until its hands have lifted or its waves have passed.
  //
  // `:showing` only means that Undo can cut one short. Whether a message is on show is up to
  // `Surface.is_smoothing_due`, which differs both ways: it goes on through a stroke, which ends
  // this, and it stops when the second wave sets off, while this lasts until that has passed.
  under_way: Activity? = none,
}
  claim @history.max_steps == steps_kept

pub fn Steps.new() -> Steps { Steps {} }

// Whether there's an open step that counts.
fn Steps.has_changed(self, now: Drawing) -> Bool { @start is some(start) and start != now }

pub fn Steps.can_undo(self, now: Drawing) -> Bool {
  @under_way == :showing or @has_changed(now) or @history.can_undo()
}

pub fn Steps.can_redo(self, now: Drawing) -> Bool { not @has_changed(now) and @history.can_redo() }

pub fn Steps.is_stroking(self) -> Bool { @under_way == :stroke }

pub fn Steps.begin(edit self, activity: Activity, now: Drawing) {
  @close(now)
  @start = now
  @under_way = activity
}

// The step is no longer under way, but it stays open.
pub fn Steps.finish(edit self) { @under_way = none }

// These two return the drawing to go to, or none if they have nothing to do.
pub fn Steps.undo(edit self, take now: Drawing) -> Drawing? {
  if not @can_undo(now) { return none }

  // A showing that began on a smooth cushion won't count as a step, but can still be cut short.
  if @under_way == :showing and not @has_changed(now) {
    @finish()
    return now
  }

  @close(now)
  @history.undo(edit now)
  now
}

pub fn Steps.redo(edit self, take now: Drawing) -> Drawing? {
  if not @can_redo(now) { return none }
  @close(now)
  @history.redo(edit now)
  now
}

fn Steps.close(edit self, now: Drawing) {
  @finish()
  if @start.take() is some(start) and start != now { @history.record(start) }
}

// This is only here for its claim. Whatever came earlier, Undo gives the drawing from before a
// step, and Redo the one from after it.
pub fn undone_and_redone(
  take steps: Steps,
  activity: Activity,
  before: Drawing,
  after: Drawing,
) -> (Drawing?, Drawing?) {
  require before != after
  claim result == (some(before), some(after))

  steps.begin(activity, before)
  undone = steps.undo(after)
  (undone, steps.redo(before))
}
