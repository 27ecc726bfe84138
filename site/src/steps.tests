import ./cushion { Cushion, Touch, advance, sew_again }
import ./fabric { Tally }
import ./fixtures { along, blue_and_white, left_by, perform, plain_cushion, ring, settle, sides }
import ./hand { Tool }
import ./sequin { Face }
import ./stitches { count }
import ./vector { Vector }

// Returns the sides that the sequins rest on after these touches, which has to be within three
// seconds.
fn after(edit it: Cushion, touches: [Touch]) -> List<Face> {
  perform(edit it, touches)
  expect any _ in 0..30 { not advance(edit it, [], 0.1).is_moving }
  sides(it)
}

// Whether Undo and Redo have anything to do.
fn buttons(edit it: Cushion) -> (Bool, Bool) {
  report = advance(edit it, [], 0.0)
  (report.can_undo, report.can_redo)
}

fn line(x: F64, tool: Tool = :pen) -> List<Touch> { along(tool, [(x, 70.0), (x, 20.0)]) }

fn with_ring() -> Cushion {
  var it = plain_cushion()
  _ = after(edit it, along(:pen, ring()))
  it
}

fn just_the_ring() -> List<Face> { left_by(along(:pen, ring())) }

test "three lines that were each begun while the last was swinging come and go one at a time" {
  tool = each(Tool.pen, Tool.finger)
  (first, second, third) = (line(30.0, tool), line(55.0, tool), line(80.0, tool))
  var it = plain_cushion()
  expect buttons(edit it) == (false, false)
  expect after(edit it, first + second + third + [:undo]) == left_by(first + second)
  expect after(edit it, [:undo, :undo]) == drawing.smooth()
  expect settle(edit it) == Tally { fronts: count } and buttons(edit it) == (false, true)
  expect after(edit it, [:redo, :redo, :redo]) == left_by(first + second + third)

  perform(edit it, [:undo] + along(:pen, [(42.0, 44.0)]))
  expect buttons(edit it) == (true, false)
}

test "Flip all is taken back by swinging, at any stage of its wave, and is redone whole" {
  var it = with_ring()
  _ = advance(edit it, [:wave(:back)], each(0.3, 0.65, 3.0))
  expect advance(edit it, [:undo], 0.1).tally.on_edge > 0 and sides(it) != just_the_ring()
  expect after(edit it, []) == just_the_ring()
  expect after(edit it, [:redo]).all(face => face == :back)
}

test "a step that changes no side can't be undone, and doesn't clear Redo" {
  var it = with_ring()
  perform(edit it, [:undo])
  idle: List<List<Touch>> = [[:wave(:front)], line(30.0, :eraser), along(:palm, [(55.0, 44.0)])]
  for touches in idle {
    perform(edit it, touches)
    expect buttons(edit it) == (false, true)
  }

  expect after(edit it, [:redo]) == just_the_ring()
}

test "a stroke lasts from the first finger down to the last one up, unless Undo ends it" {
  (left, middle) = (Vector { x: 60.0, y: 44.0 }, Vector { x: 75.0, y: 44.0 })
  var it = with_ring()
  perform(edit it, [:press(1, :pen, left), :press(2, :pen, middle), :release(1)])
  perform(edit it, [:press(3, :pen, Vector { x: 90.0, y: 44.0 }), :release(2)])
  if each(false, true) { perform(edit it, [:release(3)]) }
  expect after(edit it, [:undo, :drag(3, left)]) == just_the_ring()
}

test "a stroke that goes on after Smooth all is a step of its own" {
  var it = with_ring()
  perform(edit it, [:press(1, :pen, Vector { x: 60.0, y: 44.0 }), :wave(:front)])
  expect after(edit it, [:drag(1, Vector { x: 90.0, y: 44.0 }), :undo]) == drawing.smooth()
  expect after(edit it, [:undo, :undo]) == just_the_ring()
}

test "a showing is taken back at any stage, and Redo doesn't show the message again" {
  var it = with_ring()
  _ = advance(edit it, [:start_showing], each(0.5, 2.6))
  if each(false, true) { _ = advance(edit it, [:end_showing], each(0.5, 2.6)) }
  expect after(edit it, [:undo, :end_showing]) == just_the_ring()

  var report = advance(edit it, [:redo], 0.0)
  while report.is_moving {
    report = advance(edit it, [], 0.02)
    expect report.flips.all(flip => flip.face == :front)
  }

  expect report.tally == Tally { fronts: count }
}

test "a showing on a smooth cushion can be cut short, but once it's over it isn't a step" {
  var it = with_ring()
  _ = after(edit it, [:wave(:front), :start_showing])
  if each(false, true) { _ = after(edit it, [:end_showing]) } else { perform(edit it, [:undo]) }
  expect after(edit it, []) == drawing.smooth() and buttons(edit it) == (true, false)
  expect after(edit it, [:undo]) == just_the_ring()
}

test "Undo can cut a showing short until its second wave has passed, unless a stroke takes over" {
  var it = plain_cushion()
  _ = advance(edit it, [:start_showing], 2.6)
  is_stroked = each(false, true)
  if is_stroked { perform(edit it, along(:palm, [(55.0, 44.0)])) }
  for touches in [List<Touch>(), [:end_showing]] {
    report = advance(edit it, touches, 0.5)
    expect report.tally.backs > 1000 and report.drawn == drawing.smooth()
    expect report.can_undo == not is_stroked
  }

  expect after(edit it, []) == drawing.smooth() and buttons(edit it) == (false, false)
}

test "sixty steps can all be undone and redone" {
  set_time_limit(120s)
  var it = plain_cushion()
  for dot in 0..60 {
    perform(edit it, along(:pen, [(15.0 + 8.0 * F64(dot % 10), 15.0 + 8.0 * F64(dot / 10))]))
  }

  drawn = after(edit it, [])
  expect after(edit it, List.filled(59, Touch.undo)) == left_by(along(:pen, [(15.0, 15.0)]))
  expect after(edit it, [:undo]) == drawing.smooth()
  expect after(edit it, List.filled(60, Touch.redo)) == drawn
}

test "of 1,005 steps, Undo takes back just the last 1,000" {
  set_time_limit(120s)
  var it = plain_cushion()
  for step in 0..1005 {
    _ = advance(edit it, along(if step % 2 == 0 { :pen } else { :eraser }, [(55.0, 44.0)]), 0.0)
  }

  expect after(edit it, []) != drawing.smooth()
  _ = advance(edit it, List.filled(999, Touch.undo), 0.0)
  expect after(edit it, []) == drawing.smooth() and buttons(edit it) == (true, true)
  expect after(edit it, [:undo]) == left_by(along(:pen, [(55.0, 44.0)]))
  expect buttons(edit it) == (false, true)
}

type Deed = stroke(Tool, u8, u8) | wave(Face) | show | recolor | undo | redo

// The model looks at the sequins once each step has come to rest, and keeps a list of what it saw.
test "Undo and Redo give each drawing back exactly, however quickly they're pressed" (
  deeds: [Deed; 6],
) {
  set_time_limit(120s)
  var it = plain_cushion(), seen: List<Drawing> = [drawing.smooth()], at = 0
  for deed in deeds {
    touches: List<Touch> = match deed {
      :stroke(tool, x, y) => along(tool, [(55.0, 60.0), (F64(x) / 2.0, F64(y) / 2.5)])
      :wave(toward) => [:wave(toward)]
      :show => [:start_showing, :end_showing]
      :undo => {
        at = max(at - 1, 0)
        perform(edit it, [:undo])
        continue
      }
      :redo => {
        at = min(at + 1, seen.size - 1)
        perform(edit it, [:redo])
        continue
      }
      :recolor => {
        it = sew_again(it, List.filled(count, blue_and_white))
        continue
      }
    }

    expect after(edit it, []) == seen[at]
    drawn = after(edit it, touches)
    if drawn != seen[at] {
      at += 1
      seen = seen[..at] + [drawn]
    }
  }

  expect after(edit it, []) == seen[at]
  expect buttons(edit it) == (at > 0, at < seen.size - 1)
}
