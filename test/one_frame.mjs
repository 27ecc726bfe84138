#!/usr/bin/env node
// Several things that are done before the next frame. A page test has a frame after every step.
import { deepEqual, equal, ok } from "node:assert/strict"
import { setTimeout as sleep } from "node:timers/promises"
import { becomes, flipped, ring, smooth, withTab } from "./support/chromium.mjs"

const swap = "Swap the colors"
const secret = "#2.holly.SVQnUyBBIEdJUkw.smooth.end"

await withTab([], async tab => {
  let visits = 0

  // The query makes each visit load the page again.
  const openPlain = () => tab.visit(`/?${++visits}#2.holly..smooth.end`)
  async function openWithRing() {
    await openPlain()
    await tab.drawRing()
  }

  // Redo's keys work before the page has drawn the Undo that gives them something to do.
  await openWithRing()
  await tab.run(() => {
    for (const shiftKey of [false, true]) {
      const keys = { key: "z", code: "KeyZ", ctrlKey: true, shiftKey, bubbles: true }
      document.querySelector("#sequins").dispatchEvent(new KeyboardEvent("keydown", keys))
    }
  })
  await sleep(1000)
  deepEqual([await tab.counts(), await tab.buttons()], [ring, [true, false]])

  // An Undo isn't lost with the old cushion, and can be redone on the new one.
  await openWithRing()
  await tab.inOneFrame("Undo", swap)
  await becomes(() => tab.buttons(), [false, true])
  deepEqual(await tab.counts(), smooth)
  equal(await tab.run(() => document.querySelector(".swap input").checked), true)
  await tab.click("Redo")
  await becomes(() => tab.counts(), ring)

  // New colors get all of a wave that hadn't begun, however many changes follow it.
  for (const changes of [["blue and gold"], ["blue and gold", swap]]) {
    await openWithRing()
    await tab.inOneFrame("Flip all", ...changes)
    await becomes(() => tab.counts(), flipped)
    await tab.click("Undo")
    await becomes(() => tab.counts(), ring)
  }

  // A link gets none of it, even if new colors come before or after.
  for (const changes of [[secret], ["blue and gold", secret, swap]]) {
    await openWithRing()
    await tab.inOneFrame("Flip all", ...changes)
    await sleep(4000)
    deepEqual([await tab.counts(), await tab.buttons()], [smooth, [false, false]])
  }

  // Two swaps keep the same cushion. A new one would have no sequins on edge.
  await openPlain()
  await tab.trace([[30, 50], [30, 20]])
  await sleep(3000)
  await tab.inOneFrame(swap, swap)
  await sleep(500)
  ok((await tab.counts())[1] > 0)
})
