// Opens the built site in Chromium, for what Stet's own tabs can't do: keep a pinch's zoom once the
// fingers have lifted, and change the browser's font size.
import { spawn } from "node:child_process"
import { once } from "node:events"
import { mkdtempSync, readFileSync, rmSync } from "node:fs"
import { createServer } from "node:http"
import { tmpdir } from "node:os"
import { extname, join } from "node:path"

const types = { ".html": "text/html", ".js": "text/javascript", ".css": "text/css" }

function serve(request, response) {
  const path = request.url == "/" ? "/index.html" : request.url
  try {
    const bytes = readFileSync(join(process.env.SITE, path))
    response.writeHead(200, { "content-type": types[extname(path)] ?? "text/plain" }).end(bytes)
  } catch {
    response.writeHead(404).end()
  }
}

// Returns a function that sends Chromium a command, and waits for its answer.
function connect(browser) {
  const waiting = new Map()
  let unread = "", sent = 0
  browser.stdio[4].setEncoding("utf8").on("data", text => {
    const messages = (unread + text).split("\0")
    unread = messages.pop()
    for (const message of messages.map(it => JSON.parse(it))) waiting.get(message.id)?.(message)
  })

  return async (method, params = {}, sessionId) => {
    browser.stdio[3].write(JSON.stringify({ id: ++sent, method, params, sessionId }) + "\0")
    const { result, error } = await new Promise(resolve => waiting.set(sent, resolve))
    if (error) throw Error(`${method}: ${error.message}`)
    return result
  }
}

export async function withTab(use) {
  const server = createServer(serve).listen(0, "127.0.0.1")
  await once(server, "listening")
  const profile = mkdtempSync(join(tmpdir(), "starter-"))
  const flags = ["--headless", "--remote-debugging-pipe", `--user-data-dir=${profile}`]

  // Chromium can't start its sandbox as root. It ends by itself when the pipe closes.
  if (process.getuid?.() === 0) flags.push("--no-sandbox")
  const browser = spawn(process.env.CHROME_PATH ?? "chromium", flags, {
    stdio: ["ignore", "ignore", "ignore", "pipe", "pipe"],
  })

  const send = connect(browser)
  try {
    await use(new Tab(send, `http://127.0.0.1:${server.address().port}/`))
  } finally {
    send("Browser.close")
    await once(browser, "exit")
    server.close()
    rmSync(profile, { recursive: true, force: true, maxRetries: 5 })
  }
}

// Points are [x, y], in the screen's pixels.
class Tab {
  constructor(sendToBrowser, address) { Object.assign(this, { sendToBrowser, address }) }

  send(method, params) { return this.sendToBrowser(method, params, this.sessionId) }

  // Runs a function in the page.
  async run(code, ...values) {
    const expression = `(${code})(...${JSON.stringify(values)})`
    const { result, exceptionDetails } =
      await this.send("Runtime.evaluate", { expression, awaitPromise: true, returnByValue: true })
    if (exceptionDetails) throw Error(result.description)
    return result.value
  }

  async frames(count) {
    await this.run(async count => {
      while (count--) await new Promise(requestAnimationFrame)
    }, count)
  }

  async waitFor(selector) {
    for (let tries = 0; !await this.run(it => !!document.querySelector(it), selector); tries++) {
      if (tries == 400) throw Error(`${selector} never appeared`)
      await new Promise(resolve => setTimeout(resolve, 50))
    }
  }

  // Opens the title afresh, with so many nights open after Monday.
  async open({ width, height, font = 16, isPhone = false, laterNights = 0 }) {
    const jars = Array(laterNights).fill({ white: 36, wholemeal: 0, rye: 0, seeds: 0 })
    const week = JSON.stringify({ jars, is_finished: false })

    // A tab that has been touched loses the touches of the next page that it loads, so this is new.
    if (this.target) await this.sendToBrowser("Target.closeTarget", this.target)
    this.target = await this.sendToBrowser("Target.createTarget", { url: "about:blank" })
    const attached = await this.sendToBrowser("Target.attachToTarget", { ...this.target, flatten: true })
    this.sessionId = attached.sessionId
    await this.send("Page.enable")
    await this.send("Emulation.setTouchEmulationEnabled", { enabled: isPhone, maxTouchPoints: 5 })
    await this.send("Emulation.setEmulatedMedia", {
      features: [{ name: "prefers-reduced-motion", value: "reduce" }],
    })

    await this.resize({ width, height, font, isPhone })
    await this.send("Page.addScriptToEvaluateOnNewDocument", {
      source: `localStorage.week = ${JSON.stringify(week)}`,
    })

    await this.send("Page.navigate", { url: this.address })
    await this.waitFor(".title")
    await this.frames(3)
  }

  async resize({ width, height, font = 16, isPhone = false }) {
    await this.send("Page.setFontSizes", { fontSizes: { standard: font } })
    await this.send("Emulation.setDeviceMetricsOverride", {
      width, height, deviceScaleFactor: 1, mobile: isPhone,
    })
  }

  // Presses a button wherever it is, as a key could, and waits for what it leads to.
  async press(selector, next) {
    await this.run(it => document.querySelector(it).click(), selector)
    await this.waitFor(next)
    await this.frames(3)
  }

  async pause() {
    await this.press(".title .primary", ".hud")
    await this.press("[aria-label=Pause]", "dialog[open]")
  }

  async sleepUntilMorning() {
    await this.pause()
    await this.press(".pause button:nth-child(2)", ".morning")
  }

  // Where each match is on the screen, however the page is zoomed.
  boxes(selector) {
    return this.run(selector => [...document.querySelectorAll(selector)].map(element => {
      const { left, top, right, bottom } = element.getBoundingClientRect(), view = visualViewport
      const x = it => (it - view.offsetLeft) * view.scale, y = it => (it - view.offsetTop) * view.scale
      const [width, height] = [view.width * view.scale, view.height * view.scale]
      return {
        middle: [x((left + right) / 2), y((top + bottom) / 2)],
        isInView: x(left) > -1 && y(top) > -1 && x(right) < width + 1 && y(bottom) < height + 1,
      }
    }), selector)
  }

  async middle(selector) { return (await this.boxes(selector))[0].middle }

  scale() { return this.run(() => visualViewport.scale) }

  // Each finger has its own place in the list. Chromium multiplies their points by the zoom.
  async touch(type, points) {
    await this.frames(2)
    const scale = await this.scale()
    const touchPoints = points.flatMap((it, id) => it ? [{ id, x: it[0] / scale, y: it[1] / scale }] : [])
    await this.send("Input.dispatchTouchEvent", { type, touchPoints })
  }

  // Slides a finger from each point to another. They come to a stop, so that nothing is flung.
  async slide(from, to, steps = 8) {
    await this.touch("touchStart", from)
    for (let step = 1; step <= steps; step++) {
      const along = (start, end) => start.map((it, axis) => it + (end[axis] - it) * step / steps)
      await this.touch("touchMove", from.map((start, finger) => along(start, to[finger])))
    }

    await new Promise(resolve => setTimeout(resolve, 120))
    await this.touch("touchEnd", [])
    await this.frames(3)
  }

  async click(selector) {
    const [x, y] = await this.middle(selector)
    for (const type of ["mousePressed", "mouseReleased"]) {
      await this.send("Input.dispatchMouseEvent", { type, x, y, button: "left", clickCount: 1 })
    }
  }

  async tap(selector) {
    const [x, y] = await this.middle(selector), scale = await this.scale()

    // Both are sent at once, so that a slow machine doesn't make a long press of them.
    await Promise.all([["touchStart", [{ x: x / scale, y: y / scale }]], ["touchEnd", []]].map(
      ([type, touchPoints]) => this.send("Input.dispatchTouchEvent", { type, touchPoints })
    ))
  }
}
