#!/usr/bin/env node
// Going away and coming back. A page test has no other site, and no cache of recent pages.
import { deepEqual, equal } from "node:assert/strict"
import { becomes, flipped, ring, smooth, withTab } from "./support/chromium.mjs"

const secret = "/#2.holly.SVQnUyBBIEdJUkw.smooth.end"
const allRed = secret.replace("smooth", `${"_".repeat(737)}w8`)
const goAway = tab => tab.visit("/elsewhere", "localhost")

await withTab(["--disable-features=BackForwardCache"], async tab => {
  // Another link's drawing doesn't uncover a secret.
  await tab.visit(secret)
  await goAway(tab)
  await tab.visit(allRed)
  deepEqual(await tab.counts(), flipped)
  await tab.go(-2)
  deepEqual(await tab.counts(), smooth)

  // The person's own work is kept, even after its address has changed.
  await tab.drawRing()
  for (const colors of ["green and red", "blue and gold"]) {
    await tab.click(colors)
    await goAway(tab)
    await tab.go(-1)
    deepEqual(await tab.counts(), ring)
    await tab.reload()
    deepEqual(await tab.counts(), ring)
  }

  await tab.go(1)
  await tab.visit(allRed)
  await tab.click("blue and gold")

  // That link's drawing is now kept under the very address that the first one has.
  await becomes(() => tab.run(() => location.hash), secret.slice(1).replace("holly", "midnight"))
  await tab.go(-2)
  deepEqual(await tab.counts(), smooth)
})

// A page that Back has woken as it was keeps its drawing through a reload.
await withTab([], async tab => {
  await tab.visit(secret)
  await tab.drawRing()
  const loaded = await tab.run(() => performance.timeOrigin)
  await goAway(tab)
  await tab.visit(allRed)
  await tab.go(-2)
  equal(await tab.run(() => performance.timeOrigin), loaded)
  deepEqual(await tab.counts(), ring)
  await tab.reload()
  deepEqual(await tab.counts(), ring)
})
