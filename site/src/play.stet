// What the person is doing to the cushion.
import ./cushion { Touch }
import ./hand { Hand, Tool }
import ./vector { Vector }

pub var tool = Tool.finger

// Where the pointer last was, in the scene's coordinates, or none if it has left.
pub var pointer: Vector? = none

var held_ids = Set<Int>()

// The tool follows the pointer while it isn't pressed.
pub live hovering = if @held_ids.is_empty() {
  @pointer.map(at => Hand { tool: @tool, at })
} else {
  none
}

// The frame loop owns the cushion, so touches wait here for the next frame.
var touches = List<Touch>()

pub fn prefers_calm() -> Bool { Window.matches_media("(prefers-reduced-motion: reduce)") }

pub fn choose_tool(chosen: Tool) { @tool = chosen }

pub fn press(id: Int, at: Vector) {
  @held_ids.add(id)
  @touches.push(:press(id, @tool, at))
}

pub fn drag(id: Int, to: Vector) {
  if @held_ids.has(id) { @touches.push(:drag(id, to)) }
}

pub fn release(id: Int) {
  if not @held_ids.has(id) { return }
  @held_ids.swap_remove(id)
  @touches.push(:release(id))
}

pub fn point_at(at: Vector?) { @pointer = at }

pub fn take_touches() -> List<Touch> {
  taken = copy @touches
  if not taken.is_empty() { @touches = [] }
  taken
}

// A button that's let go while another window has the focus is never reported.
task release_on_blur {
  loop {
    await Window.wait_for(["blur"])
    for id in copy @held_ids { release(id) }
  }
}
