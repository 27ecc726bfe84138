// Drives the built site in a Chromium of its own, for what a page test can't ask of the browser.
import { deepEqual } from "node:assert/strict"
import { spawn, spawnSync } from "node:child_process"
import { once } from "node:events"
import { mkdtempSync, readFileSync, writeFileSync } from "node:fs"
import { rm } from "node:fs/promises"
import { createServer } from "node:http"
import { tmpdir } from "node:os"
import { extname, join } from "node:path"
import { setTimeout as sleep } from "node:timers/promises"
import { isDeepStrictEqual } from "node:util"

// Asks until the answer is right, and fails if it isn't in time.
export async function becomes(ask, expected, milliseconds = 20_000) {
  const deadline = Date.now() + milliseconds
  for (;;) {
    const answer = await ask().catch(error => error)
    if (isDeepStrictEqual(answer, expected) || Date.now() > deadline) {
      return deepEqual(answer, expected)
    }

    await sleep(50)
  }
}

// Any path that the site hasn't got is an empty page to go away to.
function serve(request, response) {
  const path = request.url.split("?")[0].replace(/\/$/, "/index.html")
  response.setHeader("content-type", extname(path) === ".js" ? "text/javascript" : "text/html")
  try {
    response.end(readFileSync(join(process.env.SITE, path)))
  } catch {
    response.end("<!doctype html><title>Elsewhere</title>")
  }
}

// Returns a function that sends a DevTools command, and gives its result.
function connect(browser) {
  const waiting = new Map()
  let unread = ""

  // The pipes break when Chromium ends, which `withTab` hears of.
  for (const pipe of browser.stdio.slice(3)) pipe.on("error", () => {})
  browser.stdio[4].setEncoding("utf8").on("data", text => {
    const replies = (unread + text).split("\0")
    unread = replies.pop()
    for (const reply of replies.map(line => JSON.parse(line))) waiting.get(reply.id)?.(reply)
  })

  return async (method, params, sessionId) => {
    const id = waiting.size + 1
    browser.stdio[3].write(JSON.stringify({ id, method, params, sessionId }) + "\0")
    const { result, error } = await new Promise(resolve => waiting.set(id, resolve))
    if (error) throw Error(`${method}: ${error.message}`)
    return result
  }
}

class Tab {
  constructor(toBrowser, session, port) {
    this.toBrowser = toBrowser
    this.send = (method, params) => toBrowser(method, params, session)
    this.port = port
  }

  // Calls a function in the page.
  async run(code, ...values) {
    const expression = `(${code})(...${JSON.stringify(values)})`
    const { result, exceptionDetails } =
      await this.send("Runtime.evaluate", { expression, returnByValue: true, awaitPromise: true })
    if (exceptionDetails) throw Error(result.description)
    return result.value
  }

  // Sends a command that leads to another page, and waits for that to be drawn.
  async move(method, params) {
    const place = () => this.run(() => `${performance.timeOrigin} ${location.href}`)
    const before = await place()
    await this.send(method, params)
    await becomes(async () => await place() !== before, true)
    await becomes(() => this.run(() => {
      return document.title === "Elsewhere" || document.querySelector("#sequins").width !== 300
    }), true)
  }

  visit(path, host = "127.0.0.1") {
    return this.move("Page.navigate", { url: `http://${host}:${this.port}${path}` })
  }

  reload() { return this.move("Page.reload") }

  // Goes forward, or back if `pages` is negative.
  async go(pages) {
    const { currentIndex, entries } = await this.send("Page.getNavigationHistory")
    await this.move("Page.navigateToHistoryEntry", { entryId: entries[currentIndex + pages].id })
  }

  click(label) { return this.inOneFrame(label) }

  // Each step is a control to click, or a link to paste if it begins with #.
  inOneFrame(...steps) {
    return this.run(async steps => {
      for (const step of steps) {
        if (step.startsWith("#")) {
          location.hash = step
        } else {
          [...document.querySelectorAll("button, label")]
            .find(control => (control.ariaLabel ?? control.textContent) === step).click()
        }

        // This lets the page hear of the step, but not draw.
        for (let turn = 0; turn < 100; turn++) await null
      }
    }, steps)
  }

  // Whether Undo and Redo are enabled.
  buttons() {
    return this.run(() => ["Undo", "Redo"].map(label => ![...document.querySelectorAll("button")]
      .find(button => button.textContent === label).disabled))
  }

  // Drags through places on the cushion, which is 110 across and 88 down.
  async trace(path) {
    const box =
      await this.run(() => document.querySelector("#sequins").getBoundingClientRect().toJSON())
    const mouse = (type, [x, y]) => this.send("Input.dispatchMouseEvent", {
      type, x: box.x + x * box.width / 110, y: box.y + y * box.width / 110, button: "left",
    })

    await mouse("mousePressed", path[0])
    for (const place of path) await mouse("mouseMoved", place)
    await mouse("mouseReleased", path.at(-1))
  }

  async drawRing() {
    await this.click("Pen")
    await this.trace(Array.from({ length: 25 }, (_, step) => {
      return [30 + 17 * Math.cos(step * Math.PI / 12), 44 + 17 * Math.sin(step * Math.PI / 12)]
    }))
    await becomes(() => this.counts(), ring)
  }

  // The numbers of fronts, sequins on edge and backs that the page shows.
  counts() {
    return this.run(() => [...document.querySelectorAll(".counts dd")]
      .map(count => Number(count.textContent.replace(",", ""))))
  }

  setCalm(isCalm) {
    const value = isCalm ? "reduce" : "no-preference"
    const features = [{ name: "prefers-reduced-motion", value }]
    return this.send("Emulation.setEmulatedMedia", { features })
  }
}

export const smooth = [4428, 0, 0], ring = [4249, 0, 179], flipped = [0, 0, 4428]

// Takes some steps in a new tab, on a device that asks for less motion.
export async function withTab(flags, steps) {
  const program = [process.env.CHROME, process.env.CHROME_PATH, "chromium", "google-chrome"]
    .find(name => name && !spawnSync(name, ["--version"]).error)
  if (!program) return writeFileSync(process.env.SKIP_FILE, "It needs Chromium.")

  const server = createServer(serve).listen(0, "127.0.0.1")
  await once(server, "listening")
  const profile = mkdtempSync(join(tmpdir(), "cushion-"))
  const browser = spawn(program, [
    "--headless", "--no-sandbox", "--disable-dev-shm-usage", "--remote-debugging-pipe",
    "--window-size=1100,900", `--user-data-dir=${profile}`, ...flags,
  ], {
    stdio: ["ignore", "ignore", "ignore", "pipe", "pipe"],
    env: { ...process.env, TMPDIR: profile },
    detached: true,
    timeout: 300_000,
  })

  const ended = once(browser, "exit")
  const toBrowser = connect(browser)
  async function takeSteps() {
    const { targetId } = await toBrowser("Target.createTarget", { url: "about:blank" })
    const { sessionId } = await toBrowser("Target.attachToTarget", { targetId, flatten: true })
    const tab = new Tab(toBrowser, sessionId, server.address().port)
    await tab.setCalm(true)
    await steps(tab)
  }

  try {
    await Promise.race([takeSteps(), ended.then(() => { throw Error("Chromium has ended.") })])
  } finally {
    // This ends its whole group, or its helpers would go on writing in the profile.
    if (browser.exitCode === null && !browser.signalCode) process.kill(-browser.pid, "SIGKILL")
    await ended
    server.close()
    await rm(profile, { recursive: true, force: true, maxRetries: 10 })
  }
}
