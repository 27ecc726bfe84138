#!/usr/bin/env node
// Has the browser's graphics process start again, which wipes every canvas.
import { deepEqual } from "node:assert/strict"
import { createHash } from "node:crypto"
import { setTimeout as sleep } from "node:timers/promises"
import { becomes, ring, smooth, withTab } from "./support/chromium.mjs"

const flags = [
  "--enable-gpu", "--use-angle=swiftshader", "--ignore-gpu-blocklist",
  "--disable-gpu-process-crash-limit",
]

// A digest of all that the window shows.
async function picture(tab) {
  const { data } = await tab.send("Page.captureScreenshot")
  return createHash("sha256").update(data).digest("hex")
}

async function pictureAtRest(tab) {
  for (let last = ""; ; await sleep(700)) {
    const next = await picture(tab)
    if (next === last) return next
    last = next
  }
}

// Returns once the browser says that it can draw again.
async function reset(tab) {
  await tab.run(() => {
    window.isRestored = false
    document.querySelector("#sequins").addEventListener("contextrestored", () => isRestored = true)
  })
  await tab.toBrowser("Browser.crashGpuProcess")
  await becomes(() => tab.run(() => isRestored), true)
}

await withTab(flags, async tab => {
  // The ring is back with its stars, without a touch, and so is its step.
  await tab.visit("/#2.holly..smooth.end")
  for (const _ of ["first", "second"]) {
    await tab.drawRing()
    const before = await pictureAtRest(tab)
    await reset(tab)
    await becomes(() => picture(tab), before)
    deepEqual(await tab.counts(), ring)
    await tab.click("Undo")
    await becomes(() => tab.counts(), smooth)
  }
})
