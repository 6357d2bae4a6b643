// Drives the built site in Chromium, for what a page test can't do to a browser.
import { spawn } from "node:child_process"
import { once } from "node:events"
import { mkdtemp, readFile, readdir, rm } from "node:fs/promises"
import { createServer } from "node:http"
import { tmpdir } from "node:os"
import { extname, join } from "node:path"
import { setTimeout as sleep } from "node:timers/promises"

const types = { ".html": "text/html", ".js": "text/javascript", ".css": "text/css" }

// Calls `steps` with a tab that has the page open, and stops the browser afterwards.
export async function withPage(flags, steps) {
  const server = createServer(async (request, response) => {
    const file = join(process.env.SITE, request.url === "/" ? "index.html" : request.url)
    const body = await readFile(file).catch(() => null)
    response.writeHead(body ? 200 : 404, { "content-type": types[extname(file)] ?? "" }).end(body)
  })
  await once(server.listen(0, "127.0.0.1"), "listening")

  const profile = await mkdtemp(join(tmpdir(), "twisted-loop-"))
  const browser = spawn(
    process.env.CHROME_PATH ?? process.env.CHROME ?? "chromium",
    [
      "--headless", "--remote-debugging-pipe", "--disable-background-networking",
      `--user-data-dir=${profile}`, ...flags,
      ...(process.env.STET_NO_BROWSER_SANDBOX ? ["--no-sandbox"] : []),
    ],
    { stdio: ["ignore", "ignore", "ignore", "pipe", "pipe"], timeout: 600_000 },
  )
  const exited = once(browser, "exit")
  const send = connect(browser)
  try {
    const { targetId } = await send("Target.createTarget", { url: "about:blank" })
    const { sessionId } = await send("Target.attachToTarget", { targetId, flatten: true })
    const tab = new Tab((method, params) => send(method, params, sessionId), profile)
    await send("Browser.setDownloadBehavior", { behavior: "allow", downloadPath: profile })
    await tab.send("Emulation.setDeviceMetricsOverride", {
      width: 1280, height: 800, deviceScaleFactor: 1, mobile: false,
    })
    await tab.setMedia({})
    await tab.visit(`http://127.0.0.1:${server.address().port}/`)
    await steps(tab)
  } finally {
    send("Browser.close").catch(() => {})
    await exited
    server.close()
    await rm(profile, { recursive: true, force: true, maxRetries: 10 })
  }
}

// Returns a function that sends a command of the DevTools protocol, and waits for its result.
function connect(browser) {
  const waiting = []
  let unread = ""
  browser.stdio[4].setEncoding("utf8").on("data", chunk => {
    unread += chunk
    if (!chunk.includes("\0")) return
    const messages = unread.split("\0")
    unread = messages.pop()
    for (const { id, result, error } of messages.map(text => JSON.parse(text))) {
      if (error) waiting[id].reject(new Error(error.message))
      else waiting[id]?.resolve(result)
    }
  })
  browser.on("exit", () => waiting.forEach(({ reject }) => reject(new Error("Chromium has gone"))))
  return (method, params = {}, sessionId) => new Promise((resolve, reject) => {
    const id = waiting.push({ resolve, reject }) - 1
    browser.stdio[3].write(JSON.stringify({ id, method, params, sessionId }) + "\0")
  })
}

// Tries `check` until it stops throwing, and gives up after a minute.
export async function eventually(check) {
  const deadline = Date.now() + 60_000
  for (;;) {
    try {
      return await check()
    } catch (error) {
      if (Date.now() > deadline) throw error
      await sleep(100)
    }
  }
}

class Tab {
  constructor(send, downloads) {
    this.send = send
    this.downloads = downloads
  }

  // Runs a function in the page.
  async run(code, ...args) {
    const { result, exceptionDetails } = await this.send("Runtime.evaluate", {
      expression: `(${code})(...${JSON.stringify(args)})`, awaitPromise: true, returnByValue: true,
    })
    if (exceptionDetails) throw new Error(exceptionDetails.exception.description)
    return result.value
  }

  // There are never any animations.
  setMedia(features) {
    return this.send("Emulation.setEmulatedMedia", {
      features: Object.entries({ "prefers-reduced-motion": "reduce", ...features })
        .map(([name, value]) => ({ name, value })),
    })
  }

  async visit(url) {
    await this.send("Page.navigate", { url })
    await eventually(() => this.box("#strip"))
  }

  async reload() { await this.visit(await this.run(() => location.href)) }

  box(selector) {
    return this.run(it => document.querySelector(it).getBoundingClientRect().toJSON(), selector)
  }

  click(label) {
    return eventually(() => this.run(label => {
      [...document.querySelectorAll("button")]
        .find(button => (button.ariaLabel ?? button.textContent.trim()) === label)
        .click()
    }, label))
  }

  // Takes the picture that's been downloaded, once there is one, as a data URL.
  async download() {
    return eventually(async () => {
      const name = (await readdir(this.downloads)).find(name => name.endsWith(".png"))
      const bytes = await readFile(join(this.downloads, name))
      if (!bytes.includes("IEND")) throw new Error("the picture isn't finished")
      await rm(join(this.downloads, name))
      return `data:image/png;base64,${bytes.toString("base64")}`
    })
  }

  // Four bytes for each pixel of a data URL's picture, as it would look on black.
  async pixels(url) {
    return Buffer.from(await this.run(async url => {
      const image = Object.assign(new Image(), { src: url })
      await image.decode()
      const { width, height } = image
      const brush = new OffscreenCanvas(width, height)
        .getContext("2d", { alpha: false, willReadFrequently: true })
      brush.drawImage(image, 0, 0)
      return new Uint8Array(brush.getImageData(0, 0, width, height).data.buffer).toBase64()
    }, url), "base64")
  }

  // The color of each pixel that the screen shows in an element's box, row by row, as "#rrggbb".
  async colors(selector) {
    const box = await this.box(selector)
    const [x, y, width, height] = [box.x, box.y, box.width, box.height].map(Math.round)
    const { data } = await this.send("Page.captureScreenshot", {
      clip: { x, y, width, height, scale: 1 },
    })
    const bytes = await this.pixels(`data:image/png;base64,${data}`)
    const colorAt = index => `#${bytes.toString("hex", 4 * index, 4 * index + 3)}`
    return Array.from({ length: width * height }, (_, index) => colorAt(index))
  }

  // `type` is mousePressed, mouseMoved or mouseReleased. The spot is in units of paper, `ahead` of
  // the strip's middle and `down` from the paper's top edge.
  async mouse(type, ahead, down, button = "left") {
    const box = await this.box("#strip")
    const scale = box.height / 560
    await this.send("Input.dispatchMouseEvent", {
      type, button, clickCount: 1,
      x: box.x + box.width / 2 + ahead * scale, y: box.y + (down + 40) * scale,
    })
  }
}
