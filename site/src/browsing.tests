import random
import test_tabs { becomes_true, css, wait }
import ./drawing { Drawing }
import ./fixtures { random_drawing, ring }
import ./helpers {
  Hue, all_flipped, copied_by, count_names, counts, damaged, draw_ring, expect_to_stay,
  for_a_friend, has_lettering, hue_at, just_the_ring, longest_link, open_cushion, plain_holly,
  ring_and_ground, sew, shade_at, stroke, swap, untouched, with_drawing,
}

with test_tabs

test "only the link with the drawing gives the message away" {
  set_time_limit(120s)
  tab = open_cushion()
  draw_ring(tab)
  sew(tab, "IT'S A GIRL")
  wait(2s)
  while_shown = copied_by(tab, with_drawing)
  tab.click("Undo")
  tab.click("Flip all")
  wait(2s)
  showing = copied_by(tab, with_drawing)
  hiding = [tab.address(), copied_by(tab, for_a_friend), while_shown]
  expect counts(tab) == all_flipped
  tab.close()

  for address in hiding[..] + [showing] {
    friend = open_cushion(address, browser: "friend")
    expect counts(friend) == if address == showing { all_flipped } else { untouched }
    expect has_lettering(friend) == (address == showing)
    friend.close()
  }
}

test "the longest link opens exactly, whether it's loaded or pasted, with no demonstration" {
  set_time_limit(120s)
  is_pasted = each(false, true)
  longest = longest_link(is_swapped: each(false, true))
  tab = open_cushion(if is_pasted { "/" } else { longest }, is_calm: false)
  if is_pasted {
    wait(1s)
    tab.visit(longest)
  }

  wait(1s)
  backs = random_drawing(6).count(face => face == :back)
  expect counts(tab) == [4428 - backs, 0, backs] and tab.is_disabled("Undo")
  expect copied_by(tab, with_drawing) == longest
}

test "none of a link that has lost its end is used" {
  set_time_limit(120s)
  whole = each(longest_link(), "/#2.midnight.VA.smooth.end")
  tab = open_cushion()
  for size in [3, 15, whole.size - 4, whole.size - 1] {
    tab.visit(whole[..size])
    wait(200ms)
    expect tab.is_visible(damaged) and counts(tab) == untouched
    expect copied_by(tab, with_drawing) == "/#{Link {}.code()}"
    wait(6s)
    expect not tab.is_visible(damaged)
  }
}

test "a drawing that came in a link leaves the address when the design changes" {
  set_time_limit(120s)
  tab = open_cushion(longest_link())
  opened = counts(tab)
  sew(tab, "T")
  tab.press_in("Sound", "ctrl+z")
  wait(1s)
  expect tab.address() == "/#2.midnight.VA.smooth.end" and counts(tab) == opened
}

test "a reload has the whole drawing in its first picture, and no demonstration" {
  set_time_limit(120s)
  tab = open_cushion(is_calm: false)
  draw_ring(tab)
  tab.click("Palm")
  stroke(tab, (75.0, 70.0), (75.0, 20.0))
  expect counts(tab)[1] > 0
  before = copied_by(tab, with_drawing).replace("holly", "mermaid")
  for button in ["teal and violet", "Undo", "Redo"] {
    tab.click(button)
    wait(1s)
  }

  flat = counts(tab)
  tab.reload()
  for _ in 0..10 {
    expect counts(tab) == flat
    wait(100ms)
  }

  expect copied_by(tab, with_drawing) == before and tab.is_disabled("Undo")
}

type Interrupted = wave | showing | keyboard_stroke

test "a reload in the middle of a step gives what that would have left" {
  set_time_limit(120s)
  tab = open_cushion()
  draw_ring(tab)
  drawn = counts(tab)
  step = each(Interrupted.all)
  match step {
    :wave => tab.click("Flip all")
    :showing => sew(tab, "T")
    // This goes on from (47, 44), where the ring ended.
    :keyboard_stroke => for _ in 0..4 { tab.press_in(css("#sequins"), "right") }
  }

  wait(if step == :showing { 1s } else { 100ms })
  tab.reload()
  wait(300ms)
  match step {
    :wave => expect counts(tab) == all_flipped
    :showing => expect counts(tab) == untouched
    :keyboard_stroke => expect counts(tab)[2] > drawn[2] and hue_at(tab, 61.0, 43.3) == :red
  }
}

test "a link shows only what it holds, even in the tab or the browser that drew on it" {
  set_time_limit(120s)
  tab = open_cushion("/#holly.VA")
  tab.click("Flip all")
  wait(200ms)
  other = open_cushion("/#holly.VA")
  other.reload()
  wait(300ms)
  expect counts(other) == untouched
  other.close()

  tab.reload()
  wait(300ms)
  expect counts(tab) == all_flipped

  // The query makes this load the page again.
  tab.visit(each("/#holly.VA", "/?again#holly.VA"))
  for _ in 0..2 {
    wait(300ms)
    expect counts(tab) == untouched
    tab.reload()
  }
}

test "what's drawn on top of a link's drawing lasts through a reload" {
  set_time_limit(120s)
  tab = open_cushion(longest_link())
  draw_ring(tab)
  both = copied_by(tab, with_drawing)
  tab.reload()
  wait(300ms)
  expect both != longest_link() and copied_by(tab, with_drawing) == both
}

test "with no room to store it, all else works, and a reload doesn't bring back an older drawing" {
  set_time_limit(120s)
  tab = open_cushion()
  draw_ring(tab)
  drawn = counts(tab)
  tab.set_storage_full(true)
  for button in ["Flip all", "blue and gold", "Undo", "green and red"] {
    tab.click(button)
    wait(600ms)
  }

  expect counts(tab) == drawn and copied_by(tab, with_drawing).size > 700
  tab.click("Flip all")
  wait(200ms)
  tab.reload()
  wait(300ms)
  expect counts(tab) == untouched
}

test "something else that's in the storage is ignored" {
  set_time_limit(120s)
  tab = open_cushion()
  tab.store(:session, storage_key, each("nonsense", longest_link()[2..]))
  tab.reload()
  wait(300ms)
  expect counts(tab) == untouched and count_names(tab)[0] == "green"
}

test "an old link opens hidden over any drawing, and removing its message leaves plain backs" {
  set_time_limit(120s)
  written = "There's something written underneath."
  tab = open_cushion()
  expect not tab.has_text(css("header"), written) and tab.is_disabled("Remove the message")
  tab.click("Flip all")
  wait(2s)
  tab.visit("/#holly.SVQnUyBBIEdJUkw")
  wait(200ms)
  expect counts(tab) == untouched and tab.is_disabled("Undo")
  expect tab.has_text(css("header"), written)

  draw_ring(tab)
  before = copied_by(tab, with_drawing)
  expect ring().any(((x, y)) => hue_at(tab, x, y - 0.7) == :yellow)
  tab.click("Remove the message")
  wait(200ms)
  expect ring().all(((x, y)) => hue_at(tab, x, y - 0.7) == :red)
  expect copied_by(tab, with_drawing) == before.replace("SVQnUyBBIEdJUkw", "")
  expect not tab.has_text(css("header"), written)

  // Removing it wasn't a step.
  tab.click("Undo")
  wait(1s)
  expect counts(tab) == untouched and tab.address() == "/#2.holly..smooth.end"
}

test "a swap lasts through a reload, and both kinds of link carry it" {
  set_time_limit(120s)
  tab = open_cushion(plain_holly)
  tab.click(swap)
  draw_ring(tab)
  drawn = counts(tab)
  tab.reload()
  expect tab.is_checked(swap) and counts(tab) == drawn

  // Nothing is painted until the first picture.
  expect becomes_true(1s, () => shade_at(tab, 30.0, 44.0) != (0, 0, 0))
  expect ring_and_ground(tab) == (:green, :red)
  (ringed, smooth) = (copied_by(tab, with_drawing), copied_by(tab, for_a_friend))
  tab.close()

  for address in [ringed, smooth] {
    friend = open_cushion(address, browser: "friend")
    expect friend.is_checked(swap) and count_names(friend) == ["red", "on edge", "green"]
    expect counts(friend) == if address == ringed { drawn } else { untouched }
    expect ring_and_ground(friend) == (if address == ringed { Hue.green } else { Hue.red }, Hue.red)
    friend.close()
  }
}

test "a swap lasts through a reload even if nothing can be stored" {
  set_time_limit(120s)
  tab = open_cushion()
  tab.set_storage_full(true)
  tab.click(swap)
  tab.reload()
  wait(300ms)
  expect tab.is_checked(swap) and hue_at(tab, 30.0, 44.0) == :red
}

test "a swapped link that has lost any of its end gives a green cushion, with the switch off" {
  set_time_limit(120s)
  tab = open_cushion(plain_holly)
  tab.set_frame_rate(5)
  tab.click(swap)
  whole = copied_by(tab, for_a_friend)
  for size in 3..whole.size {
    tab.visit(whole)
    expect becomes_true(10s, () => not tab.is_visible(damaged)) and tab.is_checked(swap)
    tab.visit(whole[..size])
    wait(400ms)
    expect tab.is_visible(damaged) and not tab.is_checked(swap)
    expect counts(tab) == untouched and hue_at(tab, 30.0, 44.0) == :green
  }
}

test "a link from before there was a switch turns it off, and Back turns it on again" {
  set_time_limit(120s)
  tab = open_cushion(plain_holly)
  tab.click(swap)
  tab.visit(each("/#2.mermaid..smooth.end", "/#mermaid."))
  wait(200ms)
  expect not tab.is_checked(swap) and count_names(tab) == ["teal", "on edge", "violet"]
  (red, green, _) = shade_at(tab, 30.0, 44.0)
  expect counts(tab) == untouched and green > 2 * red

  tab.back()
  wait(200ms)
  expect tab.is_checked(swap) and hue_at(tab, 30.0, 44.0) == :red
}

const all_red: Drawing = List.filled(4428, :back)

test "Back to a link shows its own drawing, and not that of another with the same design" {
  set_time_limit(120s)
  tab = open_cushion()
  draw_ring(tab)
  ringed = copied_by(tab, with_drawing)
  tab.visit(ringed)

  // The query makes this load the page again, and Back too.
  tab.visit("/?again#{Link { design: Design { message: "" }, drawn: all_red }.code()}")
  tab.back()
  expect tab.address() == ringed and counts(tab) == just_the_ring
  tab.reload()
  expect counts(tab) == just_the_ring
  tab.forward()
  expect counts(tab) == all_flipped
}

type Move = load | paste | back | forward | reload | turn_all | swap_colors | copy_for_a_friend

fn backs_in(address: Str) -> Int {
  link = Link.from_code(address.cut('#').1 else "") else panic("that's a link")
  link.drawn.count(face => face == :back)
}

test "wherever the tab goes, it shows what that link holds, or what has been done to it there" {
  set_time_limit(120s)
  var rng = random.new(each(1, 2, 3, 4))
  links = [drawing.smooth(), all_red, random_drawing(6)].map(drawn => {
    Link { design: Design { message: "T" }, drawn }.code()
  })

  tab = open_cushion("/#{links[0]}")
  tab.set_frame_rate(5)
  var backs = 0, behind = 0, ahead = 0
  for step in 0..24 {
    move = Move.all[rng.below(Move.all.size)]
    match move {
      :load | :paste => {
        start = if move == :load { "/?{step}" } else { "{tab.address().cut('#').0}" }
        address = "{start}#{links[rng.below(3)]}"
        if address == tab.address() { continue }
        tab.visit(address)
        (backs, behind, ahead) = (backs_in(address), behind + 1, 0)
      }
      :back => if behind > 0 {
        tab.back()
        (backs, behind, ahead) = (backs_in(tab.address()), behind - 1, ahead + 1)
      }
      :forward => if ahead > 0 {
        tab.forward()
        (backs, behind, ahead) = (backs_in(tab.address()), behind + 1, ahead - 1)
      }
      :reload => tab.reload()
      :turn_all => {
        tab.click(if backs == 4428 { "Smooth all" } else { "Flip all" })
        wait(4s)
        backs = if backs == 4428 { 0 } else { 4428 }
      }
      :swap_colors => for _ in 0..2 { tab.click(swap) }
      :copy_for_a_friend => tab.click(for_a_friend)
    }

    wait(400ms)
    expect counts(tab) == [4428 - backs, 0, backs]
  }
}

test "a swapped link gets the demonstration only if it has no secret, even after a reload" {
  set_time_limit(120s)
  tab = open_cushion("/#2.holly-swapped.SVQnUyBBIEdJUkw.smooth.end", is_calm: false)
  for is_reloaded in [false, true] {
    if is_reloaded { tab.reload() }
    expect_to_stay(tab, untouched)
    expect tab.is_disabled("Undo")
  }

  tab.close()
  plain = open_cushion("/#2.holly-swapped..smooth.end", is_calm: false)
  wait(4s)
  expect counts(plain)[2] > 400
}

test "a message of one space isn't called writing, but can be removed and gets no demonstration" {
  set_time_limit(120s)
  tab = open_cushion("/#2.holly.IA.smooth.end", is_calm: false)
  expect tab.has_text(css("header"), "The backs are plain, ready for drawing.")
  expect tab.is_enabled("Remove the message")
  expect_to_stay(tab, untouched)
}

test "a message that's sewn during another's showing leaves one step back to the drawing" {
  set_time_limit(120s)
  tab = open_cushion(plain_holly)
  draw_ring(tab)
  sew(tab, "T")
  wait(1s)
  sew(tab, "L")
  wait(6s)
  expect counts(tab) == untouched
  tab.click("Undo")
  wait(1s)
  expect counts(tab) == just_the_ring and tab.address() == "/#2.holly.TA.smooth.end"
}

test "a damaged link clears the drawing, and what's drawn there lasts until Back" {
  set_time_limit(120s)
  tab = open_cushion(plain_holly)
  draw_ring(tab)
  tab.visit("/#2.holly..smoo")
  wait(200ms)
  expect tab.is_visible(damaged) and counts(tab) == untouched and tab.is_disabled("Undo")

  draw_ring(tab)
  tab.reload()
  wait(300ms)
  expect counts(tab) == just_the_ring
  tab.back()
  wait(300ms)
  expect counts(tab) == untouched and tab.address() == plain_holly
}
