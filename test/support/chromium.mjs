// Opens the built site in Chromium, for the checks that need its real styles and pixels.
import { spawn } from "node:child_process"
import { once } from "node:events"
import { mkdtemp, readFile, rm } from "node:fs/promises"
import { createServer } from "node:http"
import { tmpdir } from "node:os"
import { extname, join } from "node:path"

const types = { ".html": "text/html", ".js": "text/javascript", ".css": "text/css" }
const timeLimit = 300_000

// Calls `use` with the page, and leaves nothing running afterward.
export async function withPage(site, use) {
  const server = await serve(site)
  const profile = await mkdtemp(join(tmpdir(), "verse-"))
  const browser = launch(profile)
  const closed = once(browser, "close")
  const send = connect(browser)
  try {
    const url = `http://127.0.0.1:${server.address().port}/`
    const { targetId } = await send("Target.createTarget", { url: "about:blank" })
    const { sessionId } = await send("Target.attachToTarget", { targetId, flatten: true })
    const page = pageOf((method, params) => send(method, params, sessionId))
    await page.open(url)
    await use(page)
  } finally {
    browser.kill()
    await closed
    server.close()
    await rm(profile, { recursive: true, force: true, maxRetries: 10 })
  }
}

async function serve(site) {
  const server = createServer(async (request, response) => {
    const { pathname } = new URL(request.url, "http://127.0.0.1")
    const file = join(site, pathname === "/" ? "index.html" : pathname)
    const body = await readFile(file).catch(() => null)
    response.writeHead(body ? 200 : 404, { "content-type": types[extname(file)] ?? "text/plain" })
    response.end(body)
  })

  await once(server.listen(0, "127.0.0.1"), "listening")
  return server
}

function launch(profile) {
  const flags = ["--headless", "--remote-debugging-pipe", `--user-data-dir=${profile}`]

  // Redrawing only part of a tile smooths its corners differently, and pictures are compared exactly.
  flags.push("--disable-partial-raster")

  // Chromium has no sandbox for root. It loads nothing here but this site.
  if (process.getuid() === 0) flags.push("--no-sandbox")
  return spawn(process.env.CHROME ?? process.env.CHROME_PATH ?? "chromium", flags, {
    stdio: ["ignore", "ignore", "ignore", "pipe", "pipe"],
    timeout: timeLimit,
  })
}

// The DevTools protocol is JSON, with a zero byte after each message.
function connect(browser) {
  const waiting = new Map()
  let lastId = 0
  let unread = ""
  browser.stdio[4].setEncoding("utf8").on("data", chunk => {
    const messages = (unread + chunk).split("\0")
    unread = messages.pop()
    for (const reply of messages.map(text => JSON.parse(text))) waiting.get(reply.id)?.(reply)
  })

  browser.on("close", () => waiting.forEach(answer => answer({ error: { message: "closed" } })))
  return async (method, params, sessionId) => {
    const id = ++lastId
    browser.stdio[3].write(`${JSON.stringify({ id, method, params, sessionId })}\0`)
    const { result, error } = await new Promise(answer => waiting.set(id, answer))
    if (error) throw new Error(`${method}: ${error.message}`)
    return result
  }
}

function pageOf(send) {
  // Waits for an element, and runs `action` on it inside the page.
  async function read(selector, action, argument) {
    const expression = `(${inPage})(${JSON.stringify(selector)}, ${action}, ${JSON.stringify(argument)})`
    const reply = await send("Runtime.evaluate", { expression, awaitPromise: true, returnByValue: true })
    if (reply.exceptionDetails) throw new Error(reply.exceptionDetails.exception.description)
    return reply.result.value
  }

  // The same for an action that changes the page. It returns once that's drawn.
  async function on(selector, action, argument) {
    const result = await read(selector, action, argument)
    await read("body", untilDrawn)
    return result
  }

  function resize(width, height) {
    return send("Emulation.setDeviceMetricsOverride", { width, height, deviceScaleFactor: 1, mobile: false })
  }

  let isDown = false
  async function mouse(type, { x, y }) {
    if (type !== "mouseMoved") isDown = type === "mousePressed"
    const button = isDown || type === "mouseReleased" ? "left" : "none"
    await send("Input.dispatchMouseEvent", { type, x, y, button, buttons: isDown ? 1 : 0, clickCount: 1 })
    await read("body", untilDrawn)
  }

  return {
    read,
    on,
    resize,
    moveTo: point => mouse("mouseMoved", point),
    pressAt: point => mouse("mousePressed", point),
    releaseAt: point => mouse("mouseReleased", point),
    async open(url) {
      await resize(1400, 1400)
      await send("Page.navigate", { url })
    },
    click(selector) {
      return on(selector, element => element.click())
    },
    type(selector, text) {
      return on(selector, (field, value) => {
        field.value = value
        field.dispatchEvent(new InputEvent("input", { bubbles: true }))
      }, text)
    },
    async beginPoem(original) {
      await on("[aria-label=Poems]", button => button.click())
      await on("[role=menuitem]", () => {
        const items = [...document.querySelectorAll("[role=menuitem]")]
        items.find(item => item.textContent === "New poem…").click()
      })

      await this.type(".source", original)
      await this.click("dialog .primary")
    },
    setScheme(scheme, forcedColors = "none") {
      const features = [{ name: "prefers-color-scheme", value: scheme }, { name: "forced-colors", value: forcedColors }]
      return send("Emulation.setEmulatedMedia", { features })
    },
    boxOf(selector) {
      return read(selector, element => element.getBoundingClientRect().toJSON())
    },
    async picture({ x, y, width, height }, margin = 3) {
      const clip = { x: x - margin, y: y - margin, width: width + 2 * margin, height: height + 2 * margin, scale: 1 }
      return (await send("Page.captureScreenshot", { clip })).data
    },
  }
}

async function inPage(selector, action, argument) {
  const deadline = Date.now() + 20_000
  while (!document.querySelector(selector)) {
    if (Date.now() > deadline) throw new Error(`nothing matches ${selector}`)
    await new Promise(requestAnimationFrame)
  }

  return action(document.querySelector(selector), argument)
}

async function untilDrawn() {
  await new Promise(requestAnimationFrame)
  document.getAnimations().forEach(animation => animation.finish())
  await new Promise(requestAnimationFrame)
}
