// Reloads, Back and Forward, and the storage behind them.
import random
import test_tabs { css, wait }
import ./drawing { Drawing }
import ./fixtures { random_drawing }
import ./helpers {
  all_flipped, copied_by, count_names, counts, draw_ring, for_a_friend, hue_at, just_the_ring,
  longest_link, open_cushion, sew, stroke, swap, untouched, with_drawing,
}

with test_tabs

test "a reload has the whole drawing in its first picture, and no demonstration" {
  set_time_limit(120s)
  tab = open_cushion(is_calm: false)
  draw_ring(tab)
  tab.click("Palm")
  stroke(tab, (75.0, 70.0), (75.0, 20.0))
  expect counts(tab)[1] > 0
  before = copied_by(tab, with_drawing).replace("holly", "mermaid")
  for button in ["teal and violet", "Undo", "Redo"] {
    tab.click(button)
    wait(1s)
  }

  flat = counts(tab)
  tab.reload()
  for _ in 0..10 {
    expect counts(tab) == flat
    wait(100ms)
  }

  expect copied_by(tab, with_drawing) == before and tab.is_disabled("Undo")
}

type Interrupted = wave | showing | keyboard_stroke

test "a reload in the middle of a step gives what that would have left" {
  set_time_limit(120s)
  tab = open_cushion()
  draw_ring(tab)
  drawn = counts(tab)
  step = each(Interrupted.all)
  match step {
    :wave => tab.click("Flip all")
    :showing => sew(tab, "T")
    // This goes on from (47, 44), where the ring ended.
    :keyboard_stroke => for _ in 0..4 { tab.press_in(css("#sequins"), "right") }
  }

  wait(if step == :showing { 1s } else { 100ms })
  tab.reload()
  wait(300ms)
  match step {
    :wave => expect counts(tab) == all_flipped
    :showing => expect counts(tab) == untouched
    :keyboard_stroke => expect counts(tab)[2] > drawn[2] and hue_at(tab, 61.0, 43.3) == :red
  }
}

test "what's drawn on top of a link's drawing lasts through a reload" {
  set_time_limit(120s)
  tab = open_cushion(longest_link())
  draw_ring(tab)
  both = copied_by(tab, with_drawing)
  tab.reload()
  wait(300ms)
  expect both != longest_link() and copied_by(tab, with_drawing) == both
}

test "with no room to store it, all else works, and a reload doesn't bring back an older drawing" {
  set_time_limit(120s)
  tab = open_cushion()
  draw_ring(tab)
  drawn = counts(tab)
  tab.set_storage_full(true)
  for button in ["Flip all", "blue and gold", "Undo", "green and red"] {
    tab.click(button)
    wait(600ms)
  }

  expect counts(tab) == drawn and copied_by(tab, with_drawing).size > 700
  tab.click("Flip all")
  wait(200ms)
  tab.reload()
  wait(300ms)
  expect counts(tab) == untouched
}

test "something else that's in the storage is ignored" {
  set_time_limit(120s)
  tab = open_cushion()
  tab.store(:session, storage_key, each("nonsense", longest_link()[2..]))
  tab.reload()
  wait(300ms)
  expect counts(tab) == untouched and count_names(tab)[0] == "green"
}

const all_red: Drawing = List.filled(4428, :back)

test "Back to a link shows its own drawing, and not that of another with the same design" {
  set_time_limit(120s)
  tab = open_cushion()
  draw_ring(tab)
  ringed = copied_by(tab, with_drawing)
  tab.visit(ringed)

  // The query makes this load the page again, and Back too.
  tab.visit("/?again#{Link { design: Design { message: "" }, drawn: all_red }.code()}")
  tab.back()
  expect tab.address() == ringed and counts(tab) == just_the_ring
  tab.reload()
  expect counts(tab) == just_the_ring
  tab.forward()
  expect counts(tab) == all_flipped
}

type Move = load | paste | back | forward | reload | turn_all | swap_colors | copy_for_a_friend

fn backs_in(address: Str) -> Int {
  link = Link.from_code(address.cut('#').1 else "") else panic("that's a link")
  link.drawn.count(face => face == :back)
}

test "wherever the tab goes, it shows what that link holds, or what has been done to it there" {
  set_time_limit(120s)
  var rng = random.new(each(1, 2, 3, 4))
  links = [drawing.smooth(), all_red, random_drawing(6)].map(drawn => {
    Link { design: Design { message: "T" }, drawn }.code()
  })

  tab = open_cushion("/#{links[0]}")
  tab.set_frame_rate(5)
  var backs = 0, behind = 0, ahead = 0
  for step in 0..24 {
    move = Move.all[rng.below(Move.all.size)]
    match move {
      :load | :paste => {
        start = if move == :load { "/?{step}" } else { "{tab.address().cut('#').0}" }
        address = "{start}#{links[rng.below(3)]}"
        if address == tab.address() { continue }
        tab.visit(address)
        (backs, behind, ahead) = (backs_in(address), behind + 1, 0)
      }
      :back => if behind > 0 {
        tab.back()
        (backs, behind, ahead) = (backs_in(tab.address()), behind - 1, ahead + 1)
      }
      :forward => if ahead > 0 {
        tab.forward()
        (backs, behind, ahead) = (backs_in(tab.address()), behind + 1, ahead - 1)
      }
      :reload => tab.reload()
      :turn_all => {
        tab.click(if backs == 4428 { "Smooth all" } else { "Flip all" })
        wait(4s)
        backs = if backs == 4428 { 0 } else { 4428 }
      }
      :swap_colors => for _ in 0..2 { tab.click(swap) }
      :copy_for_a_friend => tab.click(for_a_friend)
    }

    wait(400ms)
    expect counts(tab) == [4428 - backs, 0, backs]
  }
}
