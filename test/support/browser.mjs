// Opens the built site in Chromium, with the settings that test_tabs hasn't got: the browser's font
// size, forced colors and a scroll bar that takes up room.
import { spawn } from "node:child_process"
import { once } from "node:events"
import fs from "node:fs"
import http from "node:http"
import os from "node:os"
import path from "node:path"

// slow/sweeps.sh sets this, to try more fonts, widths and plans than the gate has time for.
export const isFullSweep = process.env.FULL_SWEEP === "1"

const contentTypes = { ".html": "text/html", ".js": "text/javascript", ".svg": "image/svg+xml" }

async function serve(site) {
  const server = http.createServer((request, response) => {
    const asked = path.join(site, path.normalize(request.url.split("?")[0]))
    const file = path.extname(asked) in contentTypes ? asked : path.join(site, "index.html")
    response.setHeader("content-type", contentTypes[path.extname(file)])
    response.end(fs.readFileSync(file))
  })
  await once(server.listen(0, "127.0.0.1"), "listening")
  return server
}

// Chromium's DevTools protocol, over a pipe on which each message ends with a zero byte.
function launch() {
  const profile = fs.mkdtempSync(path.join(os.tmpdir(), "robots-"))
  const flags = ["--headless", "--remote-debugging-pipe", `--user-data-dir=${profile}`]
  if (process.getuid() === 0) flags.push("--no-sandbox")
  const chromium = spawn(process.env.CHROME_PATH || "chromium", flags, {
    stdio: ["ignore", "ignore", "ignore", "pipe", "pipe"],
  })

  const waiting = new Map()
  let lastId = 0
  let unread = ""
  chromium.stdio[4].setEncoding("utf8").on("data", chunk => {
    const messages = (unread + chunk).split("\0")
    unread = messages.pop()
    for (const message of messages.map(text => JSON.parse(text))) {
      waiting.get(message.id)?.(message)
      waiting.delete(message.id)
    }
  })

  async function send(method, params = {}, sessionId) {
    const id = ++lastId
    chromium.stdio[3].write(JSON.stringify({ id, method, params, sessionId }) + "\0")
    const { result, error } = await new Promise(resolve => waiting.set(id, resolve))
    if (error) throw new Error(`${method}: ${error.message}`)
    return result
  }

  async function close() {
    send("Browser.close")
    await once(chromium, "exit")
    fs.rmSync(profile, { recursive: true, force: true, maxRetries: 5 })
  }

  return { send, close }
}

class Tab {
  constructor(send, origin, isPhone) {
    Object.assign(this, { send, origin, isPhone })
  }

  // Runs a function in the page. It's sent as text, so it can use only its arguments.
  async run(code, ...args) {
    const expression = `(${code})(...${JSON.stringify(args)})`
    const { result, exceptionDetails } =
      await this.send("Runtime.evaluate", { expression, awaitPromise: true, returnByValue: true })
    if (exceptionDetails) throw new Error(exceptionDetails.exception.description)
    return result.value
  }

  // Opens the page on a saved game, or on a first visit if `save` is null.
  async open(save, address = "/") {
    await this.send("Page.navigate", { url: `${this.origin}/icon.svg` })
    await this.run(text => text ? localStorage.setItem("family", text) : localStorage.clear(), save)
    await this.send("Page.navigate", { url: this.origin + address })
    await this.run(async () => {
      while (!document.querySelector("main")) await new Promise(requestAnimationFrame)
    })
  }

  resize(width, height) {
    const metrics = { width, height, deviceScaleFactor: 1, mobile: this.isPhone }
    return this.send("Emulation.setDeviceMetricsOverride", metrics)
  }

  // The size that the browser's settings give to text, in pixels. It's 16 unless it's changed.
  setFont(size) {
    return this.send("Page.setFontSizes", { fontSizes: { standard: size } })
  }

  // Widths from `least` up: one in every `step`, and those on each side of a change of layout, where
  // things are at their tightest. The page grows no wider than 88rem.
  widthsToTry(least, step) {
    return this.run((least, step) => {
      const font = parseFloat(getComputedStyle(document.documentElement).fontSize)
      const most = 90 * font
      const conditions = [...document.styleSheets[0].cssRules].map(rule => rule.media?.mediaText).join()
      const edges = [...conditions.matchAll(/([\d.]+)(px|em)/g)]
        .map(([, size, unit]) => Math.floor(size * (unit === "px" ? 1 : font)))
      const widths = new Set(edges.flatMap(edge => [edge - 1, edge, edge + 1]))
      for (let width = least; width <= most; width += step) widths.add(width)
      return [...widths].filter(width => width >= least).sort((a, b) => a - b)
    }, least, step)
  }

  // Presses the control that has this label or these words, and scrolls nothing.
  click(label) {
    return this.run(async label => {
      const control = [...document.querySelectorAll("button, input")]
        .find(it => (it.ariaLabel ?? it.innerText) === label)
      if (!control || control.disabled) throw new Error(`"${label}" can't be pressed`)
      control.click()
      await new Promise(requestAnimationFrame)
    }, label)
  }

  texts(selector) {
    return this.run(it => [...document.querySelectorAll(it)].map(found => found.innerText), selector)
  }
}

// Gives `use` a tab. A phone has a touch screen, and its scroll bar takes up no room.
// `forcedColors` is "light" or "dark".
export async function withTab({ isPhone = false, hasScrollBar = !isPhone, forcedColors }, use) {
  const server = await serve(process.env.SITE)
  const browser = launch()
  try {
    const { targetId } = await browser.send("Target.createTarget", { url: "about:blank" })
    const { sessionId } = await browser.send("Target.attachToTarget", { targetId, flatten: true })
    const send = (method, params) => browser.send(method, params, sessionId)
    await send("Emulation.setScrollbarsHidden", { hidden: !hasScrollBar })
    await send("Emulation.setTouchEmulationEnabled", { enabled: isPhone })
    await send("Emulation.setEmulatedMedia", {
      features: [
        { name: "prefers-reduced-motion", value: "reduce" },
        { name: "forced-colors", value: forcedColors ? "active" : "none" },
        { name: "prefers-color-scheme", value: forcedColors ?? "light" },
      ],
    })

    const tab = new Tab(send, `http://127.0.0.1:${server.address().port}`, isPhone)
    await tab.resize(1280, 800)
    await use(tab)
  } finally {
    await browser.close()
    server.close()
  }
}
