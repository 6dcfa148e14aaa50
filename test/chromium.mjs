// Drives the built site in Chromium, for what a page test can't do: a page that glides, a pinch that
// stays zoomed, forced colors, and windows that really run at the same time.

import { spawn } from "node:child_process"
import { EventEmitter, once } from "node:events"
import { mkdtempSync, readFileSync, rmSync } from "node:fs"
import { createServer } from "node:http"
import { tmpdir } from "node:os"
import { extname, join } from "node:path"
import { setTimeout as sleep } from "node:timers/promises"

export { sleep }

const patience = 60_000
const types = { ".html": "text/html", ".js": "text/javascript", ".css": "text/css", ".svg": "image/svg+xml" }

function serve(request, response) {
  const { pathname } = new URL(request.url, "http://site")
  const file = join(process.env.SITE, pathname === "/" ? "index.html" : pathname)
  try {
    const body = readFileSync(file)
    response.writeHead(200, { "content-type": types[extname(file)] ?? "text/plain" }).end(body)
  } catch {
    response.writeHead(404).end()
  }
}

// Gives two functions of the DevTools protocol: one sends a command, and one waits for an event.
function connect(chromium) {
  const messages = new EventEmitter()
  let sent = 0, unread = ""
  chromium.stdio[4].setEncoding("utf8").on("data", chunk => {
    const texts = (unread + chunk).split("\0")
    unread = texts.pop()
    for (const message of texts.map(text => JSON.parse(text))) {
      messages.emit(`${message.id ?? message.method} ${message.sessionId}`, message)
    }
  })

  async function hear(name, sessionId) {
    const [message] = await once(messages, `${name} ${sessionId}`, { signal: AbortSignal.timeout(patience) })
    return message
  }

  async function send(method, params = {}, sessionId) {
    chromium.stdio[3].write(JSON.stringify({ id: ++sent, method, params, sessionId }) + "\0")
    const { result, error } = await hear(sent, sessionId).catch(error => ({ error }))
    if (error) throw Error(`${method}: ${error.message}`)
    return result
  }

  return { send, hear }
}

class Window {
  constructor({ send, hear }, sessionId) {
    this.send = (method, params) => send(method, params, sessionId)
    this.hear = name => hear(name, sessionId)
  }

  // Calls a function in the page.
  async run(action, ...args) {
    const expression = `(${action})(...${JSON.stringify(args)})`
    const answer = await this.send("Runtime.evaluate", { expression, awaitPromise: true, returnByValue: true })
    if (answer.exceptionDetails) throw Error(answer.exceptionDetails.exception.description)
    return answer.result.value
  }

  async until(condition, ...args) {
    const deadline = Date.now() + patience
    while (!await this.run(condition, ...args)) {
      if (Date.now() > deadline) throw Error(`this never became true: ${condition}`)
      await sleep(20)
    }
  }

  async load(method, params) {
    await Promise.all([this.hear("Page.loadEventFired"), this.send(method, params)])
    await this.until(() => document.querySelector("#result") !== null)
  }

  reload() { return this.load("Page.reload") }

  // Waits until nothing has scrolled or been animated for ten frames.
  settle() {
    return this.run(async () => {
      for (let still = 0, last; still < 10; still++) {
        await new Promise(requestAnimationFrame)
        const isMoving = document.getAnimations().some(it => it instanceof CSSTransition)
        if (isMoving || visualViewport.pageTop !== last) still = 0
        last = visualViewport.pageTop
      }
    })
  }

  texts(selector) {
    return this.run(it => [...document.querySelectorAll(it)].map(found => found.textContent.trim()), selector)
  }

  // The middle of the control that has this label.
  middle(label) {
    return this.run(label => {
      const control = [...document.querySelectorAll("button, input")]
        .find(it => (it.ariaLabel ?? it.textContent.trim()) === label)
      const box = control.getBoundingClientRect()
      return { x: box.x + box.width / 2, y: box.y + box.height / 2 }
    }, label)
  }

  async drag(from, to) {
    const [start, end] = [await this.middle(from), await this.middle(to)]
    for (const [type, point] of [["mousePressed", start], ["mouseMoved", end], ["mouseReleased", end]]) {
      await this.send("Input.dispatchMouseEvent", { type, ...point, button: "left", clickCount: 1 })
    }
  }

  click(label) { return this.drag(label, label) }
}

// Runs each test in a fresh browser, and gives it a function that opens a window there.
export async function runTests(tests) {
  const server = createServer(serve)
  await new Promise(resolve => server.listen(0, "127.0.0.1", resolve))
  const profile = mkdtempSync(join(tmpdir(), "chromium-"))
  const flags = ["--headless", "--disable-gpu", "--remote-debugging-pipe", `--user-data-dir=${profile}`]
  if (process.env.STET_NO_BROWSER_SANDBOX === "1") flags.push("--no-sandbox")
  const chromium = spawn(process.env.CHROME_PATH ?? "chromium", flags, {
    stdio: ["ignore", "ignore", "ignore", "pipe", "pipe"],
    timeout: 600_000,
  })
  const connection = connect(chromium), { send } = connection

  for (const [title, test] of Object.entries(tests)) {
    const { browserContextId } = await send("Target.createBrowserContext")
    const open = async ({ link = "", isPhone = false } = {}) => {
      const { targetId } = await send("Target.createTarget", { url: "about:blank", browserContextId, newWindow: true })
      const { sessionId } = await send("Target.attachToTarget", { targetId, flatten: true })
      const window = new Window(connection, sessionId)
      const [width, height] = isPhone ? [390, 844] : [1440, 1400]
      await window.send("Emulation.setDeviceMetricsOverride", { width, height, deviceScaleFactor: 1, mobile: isPhone })
      await window.send("Emulation.setTouchEmulationEnabled", { enabled: isPhone, maxTouchPoints: 5 })
      await window.send("Page.enable")
      await window.load("Page.navigate", { url: `http://127.0.0.1:${server.address().port}/${link}` })
      return window
    }

    try {
      await test(open)
      console.log(`passed: ${title}`)
    } catch (error) {
      console.log(`failed: ${title}\n${error.message}`)
      process.exitCode = 1
    }

    await send("Target.disposeBrowserContext", { browserContextId })
  }

  await Promise.all([once(chromium, "exit"), send("Browser.close")])
  server.close()
  rmSync(profile, { recursive: true, force: true, maxRetries: 5 })
}
