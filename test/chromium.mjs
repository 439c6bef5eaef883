// Serves a built site on the loopback address, and opens it in Chromium.
import { spawn } from "node:child_process"
import { once } from "node:events"
import { mkdtemp, readFile, rm } from "node:fs/promises"
import { createServer } from "node:http"
import { tmpdir } from "node:os"
import { extname, join } from "node:path"

const contentTypes = { ".html": "text/html", ".js": "text/javascript", ".css": "text/css" }

async function serve(site) {
  const server = createServer(async (request, response) => {
    const { pathname } = new URL(request.url, "http://127.0.0.1")
    const file = join(site, pathname === "/" ? "index.html" : pathname)
    const body = await readFile(file).catch(() => null)
    const type = contentTypes[extname(file)] ?? "text/plain"
    response.writeHead(body ? 200 : 404, { "content-type": type }).end(body)
  })
  await once(server.listen(0, "127.0.0.1"), "listening")
  return server
}

// Chromium's DevTools protocol, in which each message is JSON and then a zero byte.
function connect(chromium) {
  const waiting = new Map()
  let lastId = 0
  let unread = ""
  chromium.stdio[4].setEncoding("utf8").on("data", text => {
    const messages = (unread + text).split("\0")
    unread = messages.pop()
    for (const message of messages.map(it => JSON.parse(it))) {
      waiting.get(message.id ?? message.method)?.(message)
    }
  })

  const next = key => new Promise(resolve => waiting.set(key, resolve))
  async function send(method, params = {}, sessionId = undefined) {
    const id = ++lastId
    chromium.stdio[3].write(JSON.stringify({ id, method, params, sessionId }) + "\0")
    const { result, error } = await next(id)
    if (error) throw new Error(`${method}: ${error.message}`)
    return result
  }
  return { send, next }
}

// `prelude` is a script that runs before the page's own.
export async function openSite(site, prelude) {
  const server = await serve(site)
  const profile = await mkdtemp(join(tmpdir(), "chromium-"))
  const flags = ["--headless", "--remote-debugging-pipe", "--disable-background-networking"]

  // Chromium has no sandbox for root, as in a container.
  if (process.getuid() === 0) flags.push("--no-sandbox")
  const chromium = spawn(
    process.env.CHROME_PATH || process.env.CHROME || "chromium",
    [...flags, `--user-data-dir=${profile}`],
    { stdio: ["ignore", "ignore", "ignore", "pipe", "pipe"] },
  )
  const { send, next } = connect(chromium)

  async function openTab() {
    const { targetId } = await send("Target.createTarget", { url: "about:blank" })
    const { sessionId } = await send("Target.attachToTarget", { targetId, flatten: true })
    await send("Page.enable", {}, sessionId)
    await send("Page.addScriptToEvaluateOnNewDocument", { source: prelude }, sessionId)

    // Runs `steps` inside the page as it is, and returns what they return.
    async function resume(steps, ...values) {
      await send("Page.bringToFront", {}, sessionId)
      const expression = `(${steps})(...${JSON.stringify(values)})`
      const call = { expression, awaitPromise: true, returnByValue: true }
      const { result, exceptionDetails } = await send("Runtime.evaluate", call, sessionId)
      if (exceptionDetails) throw new Error(result.description)
      return result.value
    }

    // The same, but it first loads the page afresh.
    async function run(steps, ...values) {
      const loaded = next("Page.loadEventFired")
      await send("Page.navigate", { url: `http://127.0.0.1:${server.address().port}/` }, sessionId)
      await loaded
      return resume(steps, ...values)
    }

    const mouse = event => send("Input.dispatchMouseEvent", event, sessionId)
    return { run, resume, mouse, close: () => send("Target.closeTarget", { targetId }) }
  }

  const { run, resume, mouse } = await openTab()
  return {
    run,
    resume,
    mouse,
    openTab,

    async close() {
      send("Browser.close")
      await once(chromium, "exit")
      server.close()
      await rm(profile, { recursive: true, force: true, maxRetries: 10 })
    },
  }
}

// Presses the button or menu item that has each of these labels, as soon as there is one. This
// runs in the page, and returns how long each press took to draw.
export async function press(...labels) {
  const find = label => [...document.querySelectorAll("button, [role=menuitem]")]
    .find(it => [it.textContent, it.ariaLabel].includes(label))
  const pause = () => new Promise(done => setTimeout(done, 100))
  const drawn = () => new Promise(done => requestAnimationFrame(() => setTimeout(done)))
  const times = []
  for (const label of labels) {
    for (let tries = 0; tries < 200 && !find(label); tries++) await pause()
    const button = find(label)
    if (!button) throw new Error(`There's no "${label}".`)
    const start = performance.now()
    button.click()
    await drawn()
    times.push(`${label} ${Math.round(performance.now() - start)} ms`)
    await pause()
  }
  return times
}
