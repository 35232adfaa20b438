// Serves the built site on the loopback address, and drives it in Chromium. A page test's `paste`
// only sends an event, but this presses Ctrl+V, so the browser does its own part too.
import { spawn } from "node:child_process"
import { once } from "node:events"
import { mkdtemp, readFile, rm } from "node:fs/promises"
import { createServer } from "node:http"
import { tmpdir } from "node:os"
import { extname, join } from "node:path"

const contentTypes = { ".html": "text/html", ".js": "text/javascript", ".svg": "image/svg+xml" }
const timeLimit = 600_000
const ctrl = 2

export async function withTab(steps) {
  const server = createServer(serve).listen(0, "127.0.0.1")
  await once(server, "listening")
  const profile = await mkdtemp(join(tmpdir(), "chromium-"))

  // Chromium's sandbox can't start in a container, and it's only shown this project's own page.
  const chromium = spawn(
    process.env.CHROME_PATH ?? process.env.CHROME ?? "chromium",
    ["--headless", "--no-sandbox", "--remote-debugging-pipe", `--user-data-dir=${profile}`],
    { stdio: ["ignore", "ignore", "ignore", "pipe", "pipe"], timeout: timeLimit },
  )

  const exited = once(chromium, "exit")
  const send = connect(chromium)
  try {
    const tab = await openTab(send, `http://127.0.0.1:${server.address().port}`)
    await Promise.race([steps(tab), exited.then(() => Promise.reject(Error("Chromium stopped")))])
  } finally {
    send("Browser.close")
    await exited
    server.close()
    await rm(profile, { recursive: true, maxRetries: 10 })
  }
}

async function serve(request, response) {
  const path = join(process.env.SITE, request.url === "/" ? "index.html" : request.url)
  const body = await readFile(path).catch(() => null)
  response.writeHead(body ? 200 : 404, { "content-type": contentTypes[extname(path)] ?? "" })
  response.end(body)
}

// Returns a function that makes a call of the DevTools protocol, whose messages end with a zero.
function connect(chromium) {
  const [input, output] = chromium.stdio.slice(3)
  const calls = []
  let unread = ""
  output.setEncoding("utf8").on("data", text => {
    const messages = (unread + text).split("\0")
    unread = messages.pop()
    for (const { id, result, error } of messages.map(message => JSON.parse(message))) {
      if (error) calls[id].reject(Error(error.message))
      else calls[id]?.resolve(result)
    }
  })

  return (method, params, sessionId) => new Promise((resolve, reject) => {
    const id = calls.push({ resolve, reject }) - 1
    input.write(JSON.stringify({ id, method, params, sessionId }) + "\0")
  })
}

async function openTab(send, origin) {
  const permissions = ["clipboardReadWrite", "clipboardSanitizedWrite"]
  await send("Browser.grantPermissions", { origin, permissions })
  const { targetId } = await send("Target.createTarget", { url: "about:blank" })
  const { sessionId } = await send("Target.attachToTarget", { targetId, flatten: true })
  const call = (method, params) => send(method, params, sessionId)
  await call("Emulation.setFocusEmulationEnabled", { enabled: true })

  // Calls a function in the page, and returns its answer.
  async function run(code, ...values) {
    const expression = `(${code})(...${JSON.stringify(values)})`
    const { result, exceptionDetails } =
      await call("Runtime.evaluate", { expression, awaitPromise: true, returnByValue: true })
    if (exceptionDetails) throw Error(`${exceptionDetails.text} ${result.description}`)
    return result.value
  }

  const settle = () => run(async () => {
    for (let frame = 0; frame < 3; frame++) await new Promise(requestAnimationFrame)
  })

  async function pressPaste() {
    const key = { key: "v", code: "KeyV", windowsVirtualKeyCode: 86, modifiers: ctrl }
    await call("Input.dispatchKeyEvent", { type: "keyDown", ...key })
    await call("Input.dispatchKeyEvent", { type: "keyUp", ...key })
    await settle()
  }

  return {
    run,
    settle,
    pressPaste,
    async load() {
      await call("Page.navigate", { url: origin })
      while (!await run(() => document.querySelector("#decision") !== null)) await settle()
    },
    async paste(text) {
      await run(copied => navigator.clipboard.writeText(copied), text)
      await pressPaste()
    },
  }
}
