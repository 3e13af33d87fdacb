// Drives the built site in Chromium, for what a page test doesn't have: the back/forward cache, and
// tabs that really run at the same time.
import { spawn, spawnSync } from "node:child_process"
import { once } from "node:events"
import { existsSync, mkdtempSync, readFileSync, rmSync, writeFileSync } from "node:fs"
import { createServer } from "node:http"
import { tmpdir } from "node:os"
import { extname, join } from "node:path"
import { setTimeout as sleep } from "node:timers/promises"
import { isDeepStrictEqual } from "node:util"

const { CHROME, CHROME_PATH, SITE, SKIP_FILE } = process.env
const types = { ".js": "text/javascript", ".css": "text/css", ".svg": "image/svg+xml" }

const server = createServer(serve).listen(0, "127.0.0.1")
await once(server, "listening")
server.unref()

export const game = `http://127.0.0.1:${server.address().port}/`
export const elsewhere = `http://localhost:${server.address().port}/elsewhere`

// Waits until `read` gives what's expected. A page that's still loading may throw.
export async function expect(what, read, expected) {
  let found
  for (const end = Date.now() + 20_000; Date.now() < end; await sleep(50)) {
    found = await read().catch(error => error.message)
    if (isDeepStrictEqual(found, expected)) return
  }

  throw new Error(`${what}: expected ${JSON.stringify(expected)}, found ${JSON.stringify(found)}`)
}

// `checks` has a function under each name. It starts with nothing saved, and is given a function
// that opens a blank tab.
export async function inChromium(checks) {
  const program = CHROME_PATH ?? CHROME ?? "chromium"
  if (spawnSync(program, ["--version"]).error) return writeFileSync(SKIP_FILE, "needs Chromium")
  const profile = mkdtempSync(join(tmpdir(), "halfway-"))
  const flags = ["--headless", "--no-sandbox", "--remote-debugging-pipe", "--window-size=1280,800"]
  const chromium = spawn(program, [...flags, `--user-data-dir=${profile}`], {
    stdio: ["ignore", "ignore", "ignore", "pipe", "pipe"],
    timeout: 300_000,
  })
  const exit = once(chromium, "exit")
  const send = connect(chromium)
  try {
    for (const [name, steps] of Object.entries(checks)) {
      const context = await send("Target.createBrowserContext")
      await steps(() => openTab(send, context)).catch(error => {
        console.error(`${name}\n  ${error.message}`)
        process.exitCode = 1
      })
      await send("Target.disposeBrowserContext", context)
    }
  } finally {
    send("Browser.close").catch(() => {})
    await exit
    rmSync(profile, { recursive: true, force: true, maxRetries: 10 })
  }
}

function serve(request, response) {
  const file = join(SITE, request.url === "/" ? "index.html" : request.url)
  response.setHeader("content-type", types[extname(file)] ?? "text/html")
  response.end(existsSync(file) ? readFileSync(file) : "<p>Another site</p>")
}

function connect(chromium) {
  const waiting = new Map()
  let lastId = 0, unread = ""
  chromium.stdio[4].setEncoding("utf8").on("data", text => {
    const messages = (unread + text).split("\0")
    unread = messages.pop()
    for (const message of messages.map(it => JSON.parse(it))) waiting.get(message.id)?.(message)
  })

  return (method, params, sessionId) => new Promise((resolve, reject) => {
    waiting.set(++lastId, ({ result, error }) => error ? reject(new Error(error.message)) : resolve(result))
    chromium.stdio[3].write(JSON.stringify({ id: lastId, method, params, sessionId }) + "\0")
  })
}

async function openTab(sendToBrowser, context) {
  const { targetId } = await sendToBrowser("Target.createTarget", { url: "about:blank", ...context })
  const { sessionId } = await sendToBrowser("Target.attachToTarget", { targetId, flatten: true })
  const send = (method, params) => sendToBrowser(method, params, sessionId)

  // Calls a function in the page.
  async function run(action, ...values) {
    const expression = `(${action})(...${JSON.stringify(values)})`
    const answer = await send("Runtime.evaluate", { expression, returnByValue: true, awaitPromise: true })
    if (answer.exceptionDetails) throw new Error(answer.result.description)
    return answer.result.value
  }

  const texts = selector => run(it => [...document.querySelectorAll(it)].map(e => e.textContent), selector)
  const untilDrawn = url => expect("the page", () => run(() => document.querySelector("p") && location.href), url)

  return {
    send,
    run,
    texts,
    show: () => send("Page.bringToFront"),

    async visit(url) {
      await send("Page.navigate", { url })
      await untilDrawn(url.split("#")[0])
    },

    async reload() {
      await run(() => { document.body.replaceChildren() })
      await send("Page.reload")
      await untilDrawn(game)
    },

    // A step of -1 is Back, and 1 is Forward.
    async go(step) {
      const { currentIndex, entries } = await send("Page.getNavigationHistory")
      const entry = entries[currentIndex + step]
      await send("Page.navigateToHistoryEntry", { entryId: entry.id })
      await untilDrawn(entry.url)
    },

    async press(key) {
      for (const type of ["keyDown", "keyUp"]) await send("Input.dispatchKeyEvent", { type, key })
    },

    // Clicks the last element that has this text.
    click: (selector, text) => expect(text, () => run((selector, text) => {
      [...document.querySelectorAll(selector)].findLast(it => it.textContent === text).click()
    }, selector, text), undefined),
  }
}
