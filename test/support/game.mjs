// Plays the built site in Chromium, in real time, for what a page test can't show: windows that run
// at once, a busy page, scrollbars, zoom, a mouse's other buttons and a game in a folder. As in
// helpers.tests, columns and rows count from 0.
import { ok } from "node:assert/strict"
import { spawn } from "node:child_process"
import { createHash } from "node:crypto"
import { once } from "node:events"
import { mkdtempSync, rmSync } from "node:fs"
import { readFile } from "node:fs/promises"
import { createServer } from "node:http"
import { tmpdir } from "node:os"
import { extname, join } from "node:path"
import { after } from "node:test"
import { setTimeout as sleep } from "node:timers/promises"

export { sleep }

const types = { ".html": "text/html", ".js": "text/javascript", ".css": "text/css" }

// How many milliseconds the game's script takes to arrive.
export const download = { delay: 0 }

// The game is served from this folder, and from nowhere else.
export const hosting = { folder: "/" }

const server = createServer(async (request, response) => {
  const path = new URL(request.url, "http://game").pathname.replace(/\/$/, "/index.html")
  const file = join(process.env.SITE, path.slice(hosting.folder.length))
  const body = path.startsWith(hosting.folder) && await readFile(file).catch(() => null)
  if (!body) return response.writeHead(404).end()
  if (extname(path) === ".js") await sleep(download.delay)

  // Windows share the download of a file that may be cached, and so get it at the same moment.
  response.setHeader("cache-control", "max-age=600")
  response.setHeader("content-type", types[extname(path)] ?? "application/wasm").end(body)
}).listen(0, "127.0.0.1")
await once(server, "listening")

// A browser trusts the first of these as it does https, and keeps some features from the second.
export const home = `http://127.0.0.1:${server.address().port}/`
export const untrustedHome = `http://bath.test:${server.address().port}/`

const profile = mkdtempSync(join(tmpdir(), "bathtub-"))
const chromium = spawn(
  process.env.CHROME_PATH ?? "chromium",
  ["--headless", "--remote-debugging-pipe", `--user-data-dir=${profile}`, "--mute-audio"]
    .concat("--disable-background-networking", "--host-resolver-rules=MAP bath.test 127.0.0.1")
    .concat(process.getuid() === 0 ? "--no-sandbox" : []),
  { stdio: ["ignore", "ignore", "ignore", "pipe", "pipe"] },
)

const calls = new Map()
let lastCall = 0, unread = ""
chromium.stdio[4].setEncoding("utf8").on("data", text => {
  const messages = (unread + text).split("\0")
  unread = messages.pop()
  for (const { id, result, error } of messages.map(message => JSON.parse(message))) {
    if (error) calls.get(id)?.reject(new Error(error.message))
    else calls.get(id)?.resolve(result)
  }
})

function send(method, params = {}, sessionId) {
  chromium.stdio[3].write(JSON.stringify({ id: ++lastCall, method, params, sessionId }) + "\0")
  const silence = new Error(`Chromium didn't answer ${method}`)
  return new Promise((resolve, reject) => {
    calls.set(lastCall, { resolve, reject })
    setTimeout(reject, 30_000, silence).unref()
  })
}

after(async () => {
  send("Browser.close")
  await once(chromium, "exit")
  server.close().closeAllConnections()
  rmSync(profile, { recursive: true, force: true, maxRetries: 5 })
})

// Repeats `check` until it doesn't throw, and throws what it did if that takes too long.
export async function soon(check) {
  for (const end = Date.now() + 20_000; ; await sleep(50)) {
    try {
      return await check()
    } catch (error) {
      if (Date.now() > end) throw error
    }
  }
}

// Draws whole numbers below a limit, and the same ones for the same seed.
export function dice(seed) {
  let count = 0
  return limit => createHash("sha256").update(`${seed} ${count++}`).digest().readUInt32BE() % limit
}

// The pixel at a place that's given in tiles, whether the bath lies flat or stands on end.
export function pixelOf(bath, x, y) {
  const tile = Math.max(bath.width, bath.height) / 28
  const [along, across] = [(x + 2) * tile, (y + 1.25) * tile]
  return bath.width > bath.height
    ? { x: bath.left + along, y: bath.top + across }
    : { x: bath.right - across, y: bath.top + along }
}

// Blank windows that share their storage, which is empty, and that close as the test ends.
export async function openWindows(test, count, { width = 640, height = 480, isPhone = false } = {}) {
  const { browserContextId } = await send("Target.createBrowserContext")
  test.after(() => send("Target.disposeBrowserContext", { browserContextId }))
  return Promise.all(Array.from({ length: count }, async () => {
    const blank = { url: "about:blank", browserContextId, newWindow: true }
    const { targetId } = await send("Target.createTarget", blank)
    const { sessionId } = await send("Target.attachToTarget", { targetId, flatten: true })
    const window = new GameWindow(sessionId)
    await window.resize(width, height, isPhone)
    await window.send("Emulation.setTouchEmulationEnabled", { enabled: isPhone, maxTouchPoints: 5 })
    return window
  }))
}

class GameWindow {
  constructor(session) { this.send = (method, params) => send(method, params, session) }

  // Calls a function in the page.
  async run(code, ...args) {
    const expression = `(${code})(...${JSON.stringify(args)})`
    const call = { expression, returnByValue: true, awaitPromise: true }
    const { result, exceptionDetails } = await this.send("Runtime.evaluate", call)
    if (exceptionDetails) throw new Error(exceptionDetails.exception.description)
    return result.value
  }

  // Calls a function as each page loads, before the game starts.
  async runOnLoad(code, ...args) {
    const source = `(${code})(...${JSON.stringify(args)})`
    await this.send("Page.enable")
    await this.send("Page.addScriptToEvaluateOnNewDocument", { source })
  }

  resize(width, height, mobile = false) {
    const screen = { width, height, deviceScaleFactor: 1, mobile }
    return this.send("Emulation.setDeviceMetricsOverride", screen)
  }

  visit(url) { return this.load("Page.navigate", { url }) }
  reload() { return this.load("Page.reload") }

  async load(method, params) {
    await this.run(() => globalThis.isLeaving = true)
    await this.send(method, params)
    const hasLoaded = () => !globalThis.isLeaving && document.querySelector("#bath") !== null
    await soon(async () => ok(await this.run(hasLoaded), "the game didn't load"))
  }

  // Reloads with this as what's saved, in the format of rules/progress.stet.
  async startFrom(save, site = home) {
    await this.visit(site)
    await this.run(text => localStorage.setItem("bathtub-harbor", text), JSON.stringify(save))
    await this.reload()
  }

  saved() { return this.run(() => JSON.parse(localStorage.getItem("bathtub-harbor"))) }

  texts(selector) {
    return this.run(all => [...document.querySelectorAll(all)].map(it => it.textContent), selector)
  }

  score() { return this.texts(".score h3, .score p") }

  // Clicks the first match that shows this text.
  click(selector, text = "") {
    return soon(() => this.run((selector, text) => {
      [...document.querySelectorAll(selector)].find(it => it.textContent.includes(text)).click()
    }, selector, text))
  }

  // Where the canvas is in the window, once the page has been drawn again.
  bath() {
    return this.run(async () => {
      for (const _ of [1, 2]) await new Promise(requestAnimationFrame)
      return document.querySelector("#bath").getBoundingClientRect().toJSON()
    })
  }

  mouse(type, point, button = "left") {
    const held = button === "none" ? {} : { button, clickCount: 1 }
    return this.send("Input.dispatchMouseEvent", { type: `mouse${type}`, ...point, ...held })
  }

  async press(key) {
    for (const type of ["keyDown", "keyUp"]) await this.send("Input.dispatchKeyEvent", { type, key })
  }

  // `fingers` has a point and an id for each one that's down, or for "End" each one that lifts.
  touch(type, ...fingers) {
    return this.send("Input.dispatchTouchEvent", { type: `touch${type}`, touchPoints: fingers })
  }

  // The tiles that the saved pieces of a level stand on.
  async builtIn(level) {
    return ((await this.saved())?.harbors[level] ?? []).map(({ tile }) => [tile.x, tile.y])
  }
}
