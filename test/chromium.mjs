// Opens the built site in Chromium, for what Stet's page tests can't set up.
import { spawn } from "node:child_process"
import { once } from "node:events"
import { existsSync } from "node:fs"
import { mkdtemp, readFile, rm } from "node:fs/promises"
import { createServer } from "node:http"
import { tmpdir } from "node:os"
import { delimiter, extname, join } from "node:path"
import { setTimeout as sleep } from "node:timers/promises"

const types = { ".html": "text/html", ".js": "text/javascript", ".css": "text/css", ".svg": "image/svg+xml" }

async function serveSite() {
  const server = createServer(async (request, response) => {
    const path = new URL(request.url, "http://localhost").pathname.replace(/\/$/, "/index.html")
    const body = await readFile(join(process.env.SITE, path)).catch(() => null)
    response.writeHead(body ? 200 : 404, { "content-type": types[extname(path)] ?? "text/plain" }).end(body)
  })
  await once(server.listen(0, "127.0.0.1"), "listening")
  return server
}

function findChromium() {
  const names = ["chromium", "chromium-browser", "google-chrome"]
  const onPath = process.env.PATH.split(delimiter).flatMap(folder => names.map(name => join(folder, name)))
  const found = process.env.CHROME_PATH ?? onPath.find(existsSync)
  if (!found) throw new Error("Chromium isn't on PATH, and CHROME_PATH isn't set")
  return found
}

// Gives a function that sends one command of the DevTools protocol, and waits for its result.
function connect(browser) {
  const waiting = new Map()
  let lastId = 0, unread = ""
  browser.stdio[4].setEncoding("utf8").on("data", text => {
    const messages = (unread + text).split("\0")
    unread = messages.pop()
    for (const message of messages.map(it => JSON.parse(it))) waiting.get(message.id)?.(message)
  })

  return (method, params, sessionId) => new Promise((resolve, reject) => {
    waiting.set(++lastId, ({ error, result }) => error ? reject(new Error(error.message)) : resolve(result))
    setTimeout(() => reject(new Error(`${method} got no answer`)), 60_000).unref()
    browser.stdio[3].write(JSON.stringify({ id: lastId, method, params, sessionId }) + "\0")
  })
}

class Tab {
  constructor(origin, send) { Object.assign(this, { origin, send }) }

  // Calls a function in the page.
  async run(code, ...values) {
    const expression = `(${code})(...${JSON.stringify(values)})`
    const answer = await this.send("Runtime.evaluate", { expression, awaitPromise: true, returnByValue: true })
    if (answer.exceptionDetails) throw new Error(answer.result.description)
    return answer.result.value
  }

  // Opens a case with nothing saved.
  async open(address) {
    await this.run(() => { if (location.protocol === "http:") localStorage.clear() })
    await this.send("Page.navigate", { url: this.origin + address })
    while (!await this.run(() => document.querySelector(".desk") !== null)) await sleep(50)
    await this.settle()
  }

  async resize(width, height) {
    await this.send("Emulation.setDeviceMetricsOverride", { width, height, deviceScaleFactor: 1, mobile: false })
    await this.settle()
  }

  // Waits until the page has been drawn, and its transitions are over.
  settle() {
    return this.run(async () => {
      for (let frame = 0; frame < 2; frame++) await new Promise(requestAnimationFrame)
      await Promise.allSettled(document.getAnimations().map(animation => animation.finished))
    })
  }

  // Where the button with this label is, once it has been scrolled into sight.
  box(label) {
    return this.run(label => {
      const button = [...document.querySelectorAll("button")].find(it => (it.ariaLabel ?? it.textContent) === label)
      button.scrollIntoView({ block: "nearest" })
      return button.getBoundingClientRect().toJSON()
    }, label)
  }

  async mouse(label, ...events) {
    const { x, y, width, height } = await this.box(label)
    for (const event of events) {
      await this.send("Input.dispatchMouseEvent", { ...event, x: x + width / 2, y: y + height / 2 })
    }

    await this.settle()
  }

  hover(label) { return this.mouse(label, { type: "mouseMoved" }) }

  click(label) {
    return this.mouse(label, ...["mousePressed", "mouseReleased"].map(type => ({ type, button: "left", clickCount: 1 })))
  }

  // The red, green and blue of each pixel that's on the screen in this box.
  async pixels({ x, y, width, height }) {
    const { data } = await this.send("Page.captureScreenshot")
    return this.run(async (png, ...box) => {
      const picture = await createImageBitmap(new Blob([Uint8Array.from(atob(png), it => it.charCodeAt(0))]))
      const canvas = new OffscreenCanvas(picture.width, picture.height).getContext("2d")
      canvas.drawImage(picture, 0, 0)
      const bytes = canvas.getImageData(...box).data
      return Array.from({ length: bytes.length / 4 }, (_, at) => [...bytes.slice(4 * at, 4 * at + 3)])
    }, data, x, y, width, height)
  }
}

export async function withTab(steps) {
  const [server, profile] = [await serveSite(), await mkdtemp(join(tmpdir(), "overruled-"))]
  const flags = ["--headless", "--remote-debugging-pipe", `--user-data-dir=${profile}`]

  // This is Stet's own setting, for machines where Chromium can't have its sandbox.
  if (process.env.STET_NO_BROWSER_SANDBOX === "1") flags.push("--no-sandbox")
  const browser = spawn(findChromium(), flags, { stdio: ["ignore", "ignore", "ignore", "pipe", "pipe"] })
  const [send, exit] = [connect(browser), once(browser, "exit")]
  try {
    const { targetId } = await send("Target.createTarget", { url: "about:blank" })
    const { sessionId } = await send("Target.attachToTarget", { targetId, flatten: true })
    const origin = `http://127.0.0.1:${server.address().port}`
    await steps(new Tab(origin, (method, params) => send(method, params, sessionId)))
  } finally {
    send("Browser.close")
    await exit
    server.close()
    await rm(profile, { recursive: true, force: true, maxRetries: 10 })
  }
}
