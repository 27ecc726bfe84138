// What the person is doing to the cushion.
import math { tau }
import ./cushion { Touch }
import ./frames
import ./hand { Hand, Tool }
import ./sequin { Face }
import ./vector { Vector }

pub var tool = Tool.finger

// Where the pointer last was, in the scene's coordinates, or none if it has left.
pub var pointer: Vector? = none

// A hand's id is its pointer's. These two have no pointer, so each has an id of its own that no
// browser gives out.
const ghost_id = -100
pub const keyboard_id = -101

var held_ids = Set<Int>()

// The tool follows the pointer while it isn't pressed.
pub live hovering = if @held_ids.is_empty() {
  @pointer.map(at => Hand { tool: @tool, at })
} else {
  none
}

// The frame loop owns the cushion, so touches wait here for the next frame.
var touches = List<Touch>()

pub fn prefers_calm() -> Bool { Window.matches_media("(prefers-reduced-motion: reduce)") }

pub fn choose_tool(chosen: Tool) { @tool = chosen }

pub fn is_held(id: Int) -> Bool { @held_ids.has(id) }

pub fn press(id: Int, at: Vector) {
  stop_demonstrating()
  @held_ids.add(id)
  @touches.push(:press(id, @tool, at))
}

pub fn drag(id: Int, to: Vector) {
  if @held_ids.has(id) { @touches.push(:drag(id, to)) }
}

pub fn release(id: Int) {
  if not @held_ids.has(id) { return }
  @held_ids.swap_remove(id)
  @touches.push(:release(id))
}

fn release_all() {
  for id in copy @held_ids { release(id) }
}

pub fn send_wave(toward: Face) {
  stop_demonstrating()
  @touches.push(:wave(toward))
}

pub fn undo() {
  lift_every_hand()
  @touches.push(:undo)
}

// With nothing to redo, this mustn't end a stroke. The frame loop may not have heard of an Undo
// yet.
pub fn redo() {
  if not frames.can_redo and not @touches.has(:undo) { return }
  lift_every_hand()
  @touches.push(:redo)
}

fn lift_every_hand() {
  stop_demonstrating()
  release_all()
}

// A message's showing. The cushion ignores its end if something else has ended it already.
pub action show_message() {
  restart if running

  stop_demonstrating()
  @touches.push(:start_showing)
  await sleep(2.6s)
  @touches.push(:end_showing)
}

// Lifts every hand, and takes the touches that are still waiting.
pub fn end_touches() -> List<Touch> {
  lift_every_hand()
  take_touches()
}

// A ghost finger strokes the cushion by itself, to show what it does.
pub action demonstrate() {
  restart if running

  if prefers_calm() { return }
  await sleep(500ms)
  @touches.push(:press(ghost_id, :finger, flourish(0.0)))
  for step in 1..=100 {
    await sleep(16ms)
    @touches.push(:drag(ghost_id, flourish(F64(step) / 100.0)))
  }

  @touches.push(:release(ghost_id))
}

// An S that climbs from the lower left to the upper right, as `share` runs from 0 to 1.
fn flourish(share: F64) -> Vector {
  Vector { x: 24.0 + 62.0 * share + 19.0 * (tau * share).sin(), y: 72.0 - 56.0 * share }
}

fn stop_demonstrating() {
  if not demonstrate.running { return }
  demonstrate.stop()
  @touches.push(:release(ghost_id))
}

pub fn point_at(at: Vector?) { @pointer = at }

pub fn take_touches() -> List<Touch> {
  taken = copy @touches
  if not taken.is_empty() { @touches = [] }
  taken
}

// A button that's let go while another window has the focus is never reported.
task release_on_blur {
  loop {
    await Window.wait_for(["blur"])
    release_all()
  }
}
