#!/usr/bin/env node
// Has the browser's graphics process start again, which wipes every canvas.
import { deepEqual } from "node:assert/strict"
import { createHash } from "node:crypto"
import { setTimeout as sleep } from "node:timers/promises"
import { becomes, flipped, ring, smooth, withTab } from "./support/chromium.mjs"

const flags = [
  "--enable-gpu", "--use-angle=swiftshader", "--ignore-gpu-blocklist",
  "--disable-gpu-process-crash-limit",
]

// A digest of all that the window shows.
async function picture(tab) {
  const { data } = await tab.send("Page.captureScreenshot")
  return createHash("sha256").update(data).digest("hex")
}

async function pictureAtRest(tab) {
  for (let last = ""; ; await sleep(700)) {
    const next = await picture(tab)
    if (next === last) return next
    last = next
  }
}

// Returns once the browser says that it can draw again.
async function reset(tab, meanwhile) {
  await tab.run(() => {
    window.isRestored = false
    document.querySelector("#sequins").addEventListener("contextrestored", () => isRestored = true)
  })
  await tab.toBrowser("Browser.crashGpuProcess")
  await meanwhile?.()
  await becomes(() => tab.run(() => isRestored), true)
}

await withTab(flags, async tab => {
  // The ring is back with its stars, without a touch, and so is its step.
  await tab.visit("/#2.holly..smooth.end")
  for (const _ of ["first", "second"]) {
    await tab.drawRing()
    const before = await pictureAtRest(tab)
    await reset(tab)
    await becomes(() => picture(tab), before)
    deepEqual(await tab.counts(), ring)
    await tab.click("Undo")
    await becomes(() => tab.counts(), smooth)
  }
})

// Whatever is going on at a reset, the whole picture ends as it would have without one.
await withTab(flags, async tab => {
  for (const buttons of [[], ["Flip all"], ["Flip all", "blue and gold"]]) {
    const press = async () => { for (const button of buttons) await tab.click(button) }
    const open = async () => {
      await tab.visit("/elsewhere")
      await tab.visit("/#2.holly.SVQnUyBBIEdJUkw.smooth.end")
    }

    await open()
    await press()
    await becomes(() => tab.counts(), buttons.length ? flipped : smooth)
    const expected = await pictureAtRest(tab)

    await open()
    await reset(tab, press)
    await becomes(() => picture(tab), expected)
  }

  // A stroke still throws sparks, in the lower right, where nothing glints.
  const hasSparks = () => tab.run(() => {
    const canvas = document.querySelector("#sparks"), { width, height } = canvas
    return canvas.getContext("2d")
      .getImageData(0.65 * width, 0.8 * height, 0.15 * width, 0.05 * height).data.some(Boolean)
  })

  await tab.setCalm(false)
  deepEqual(await hasSparks(), false)
  await tab.click("Palm")
  await becomes(async () => {
    await tab.trace([[85, 60], [85, 84], [85, 60]])
    await tab.trace([[85, 60], [85, 84]])
    await sleep(150)
    return hasSparks()
  }, true)
})
