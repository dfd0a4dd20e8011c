// Drives the built page in Chromium, in real time. It's for what a page test can't do, which is to
// kill the browser or to force its colors.
import assert from "node:assert/strict"
import { spawn } from "node:child_process"
import { once } from "node:events"
import { mkdtemp, readFile, rm } from "node:fs/promises"
import { createServer } from "node:http"
import { tmpdir } from "node:os"
import { extname, join } from "node:path"
import { setTimeout as sleep } from "node:timers/promises"
import { isDeepStrictEqual } from "node:util"

export { sleep }

const contentTypes = { ".html": "text/html", ".js": "text/javascript", ".svg": "image/svg+xml" }

async function serveSite() {
  const server = createServer(async (request, response) => {
    const path = new URL(request.url, "http://site").pathname.replace(/\/$/, "/index.html")
    const body = await readFile(join(process.env.SITE, path)).catch(() => null)
    response.writeHead(body ? 200 : 404, { "content-type": contentTypes[extname(path)] ?? "text/plain" })
    response.end(body)
  })
  await once(server.listen(0, "127.0.0.1"), "listening")
  return server
}

// Gives `steps` a function that starts a browser, always with the same profile, which begins empty.
export async function withProfile(steps) {
  const server = await serveSite()
  const profile = await mkdtemp(join(tmpdir(), "fridge-"))
  const started = []
  try {
    return await steps(async () => {
      const browser = new Browser(profile, `http://127.0.0.1:${server.address().port}`)
      started.push(browser)
      await browser.attach()
      return browser
    })
  } finally {
    for (const browser of started) await browser.kill()
    server.close()
    await rm(profile, { recursive: true, force: true, maxRetries: 5 })
  }
}

// A browser with one tab.
class Browser {
  #process
  #exited
  #session
  #replies = new Map()
  #lastId = 0

  constructor(profile, origin) {
    this.origin = origin
    const flags = ["--headless", "--mute-audio", "--remote-debugging-pipe", `--user-data-dir=${profile}`]
    if (process.getuid() === 0) flags.push("--no-sandbox")
    this.#process = spawn(process.env.CHROME_PATH ?? "chromium", [...flags, "about:blank"], {
      stdio: ["ignore", "ignore", "ignore", "pipe", "pipe"],
      detached: true,
    })
    this.#exited = once(this.#process, "exit")

    let unread = ""
    this.#process.stdio[4].setEncoding("utf8").on("data", text => {
      const messages = (unread + text).split("\0")
      unread = messages.pop()
      for (const message of messages.map(JSON.parse)) this.#replies.get(message.id)?.(message)
    })
  }

  async attach() {
    const { targetId } = await this.send("Target.createTarget", { url: "about:blank" })
    this.#session = (await this.send("Target.attachToTarget", { targetId, flatten: true })).sessionId
    await this.resize(1280, 720)
  }

  async send(method, params = {}) {
    const id = ++this.#lastId
    this.#process.stdio[3].write(JSON.stringify({ id, method, params, sessionId: this.#session }) + "\0")
    const { result, error } = await new Promise(resolve => this.#replies.set(id, resolve))
    if (error) throw new Error(`${method}: ${error.message}`)
    return result
  }

  // Ends every one of the browser's processes, with no warning.
  async kill() {
    if (this.#process.exitCode === null && this.#process.signalCode === null) {
      process.kill(-this.#process.pid, "SIGKILL")
    }
    await this.#exited
  }

  // Runs a function in the page.
  async run(code, ...args) {
    const expression = `(${code})(...${JSON.stringify(args)})`
    const { result, exceptionDetails } =
      await this.send("Runtime.evaluate", { expression, awaitPromise: true, returnByValue: true })
    if (exceptionDetails) throw new Error(result.description)
    return result.value
  }

  resize(width, height) {
    return this.send("Emulation.setDeviceMetricsOverride", { width, height, deviceScaleFactor: 1, mobile: false })
  }

  // `theme` is "light", "dark", or null for the page's own colors. Nothing is animated in any of them.
  forceColors(theme) {
    const features = {
      "forced-colors": theme ? "active" : "none",
      "prefers-color-scheme": theme ?? "dark",
      "prefers-reduced-motion": "reduce",
    }
    return this.send("Emulation.setEmulatedMedia", {
      features: Object.entries(features).map(([name, value]) => ({ name, value })),
    })
  }

  box(selector) {
    return this.run(selector => document.querySelector(selector).getBoundingClientRect().toJSON(), selector)
  }

  // The [red, green, blue] of each pixel in a box of the window.
  async pixels({ x, y, width, height }) {
    const clip = { x: Math.round(x), y: Math.round(y), width: Math.ceil(width), height: Math.ceil(height), scale: 1 }
    const { data } = await this.send("Page.captureScreenshot", { clip, optimizeForSpeed: true })
    const bytes = Buffer.from(await this.run(async png => {
      const picture = await createImageBitmap(new Blob([Uint8Array.fromBase64(png)]))
      const pen = new OffscreenCanvas(picture.width, picture.height).getContext("2d")
      pen.drawImage(picture, 0, 0)
      return new Uint8Array(pen.getImageData(0, 0, picture.width, picture.height).data).toBase64()
    }, data), "base64")
    return Array.from({ length: bytes.length / 4 }, (_, i) => [bytes[4 * i], bytes[4 * i + 1], bytes[4 * i + 2]])
  }

  // Opens the page, after putting these entries in localStorage.
  async open(stored = {}) {
    await this.send("Page.navigate", { url: `${this.origin}/licenses.txt` })
    await this.run(stored => Object.assign(localStorage, stored) && null, stored)
    await this.send("Page.navigate", { url: this.origin })
    await this.waitFor("h1", "Quietly to the Fridge")
  }

  texts(selector) {
    return this.run(selector => [...document.querySelectorAll(selector)].map(it => it.textContent), selector)
  }

  async waitFor(selector, text) {
    const deadline = Date.now() + 90_000
    while (!(await this.texts(selector)).includes(text)) {
      if (Date.now() > deadline) throw new Error(`${selector} never said "${text}"`)
      await sleep(20)
    }
  }

  // Presses the button whose name begins with this.
  press(name) {
    return this.run(name => [...document.querySelectorAll("button")]
      .find(button => (button.ariaLabel ?? button.textContent).startsWith(name))
      .click(), name)
  }

  // Holds Space until `done` has finished.
  async hold(done) {
    await this.send("Input.dispatchKeyEvent", { type: "keyDown", key: " ", code: "Space" })
    await done()
    await this.send("Input.dispatchKeyEvent", { type: "keyUp", key: " ", code: "Space" })
  }

  // Expects the card that's up, and then the name of each night's button that has a star. The page
  // reads its backups a moment after it opens, which is longer on a busy machine.
  async expectShown(expected) {
    for (const deadline = Date.now() + 10_000; ; await sleep(100)) {
      const names = await this.run(() => [...document.querySelectorAll("nav button")].map(it => it.ariaLabel))
      const shown = [...await this.texts(".note h2"), ...names.filter(name => !name.includes("0 stars"))]
      if (isDeepStrictEqual(shown, expected) || Date.now() > deadline) return assert.deepEqual(shown, expected)
    }
  }
}
