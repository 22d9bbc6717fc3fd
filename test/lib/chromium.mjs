// Drives the built site in a real Chromium, for what a page test can't do: keep a page in the
// back/forward cache, and be killed.
import { deepStrictEqual } from "node:assert"
import { spawn, spawnSync } from "node:child_process"
import { once } from "node:events"
import fs from "node:fs"
import http from "node:http"
import os from "node:os"
import path from "node:path"
import { setTimeout as sleep } from "node:timers/promises"
import { isDeepStrictEqual } from "node:util"

const program = process.env.CHROME_PATH ?? "chromium"
if (spawnSync(program, ["--version"]).error) {
  fs.writeFileSync(process.env.SKIP_FILE, "Chromium wasn't found.")
  process.exit(0)
}

const types = { ".html": "text/html", ".js": "text/javascript", ".css": "text/css" }
const server = http.createServer((request, response) => {
  const { pathname } = new URL(request.url, address)
  const file = path.join(process.env.SITE, pathname == "/" ? "index.html" : pathname)
  fs.readFile(file, (error, body) => {
    response.writeHead(error ? 404 : 200, { "content-type": types[path.extname(file)] ?? "" })
    response.end(body)
  })
})

await once(server.listen(0, "127.0.0.1").unref(), "listening")
const address = `http://127.0.0.1:${server.address().port}`

// Runs `steps` with a browser that has a fresh profile, and leaves nothing behind.
export async function withBrowser(steps) {
  const browser = new Browser()
  try {
    await steps(browser)
  } finally {
    await browser.kill()
    fs.rmSync(browser.profile, { recursive: true, force: true, maxRetries: 10 })
  }
}

class Browser {
  profile = fs.mkdtempSync(path.join(os.tmpdir(), "seat-"))
  replies = new Map()
  calls = 0

  // Starts the browser, if it isn't running.
  async openTab(page) {
    if (!this.child) this.start()
    const { targetId } = await this.send("Target.createTarget", { url: "about:blank" })
    const { sessionId } = await this.send("Target.attachToTarget", { targetId, flatten: true })
    const tab = new Tab((method, params) => this.send(method, params, sessionId))
    await tab.visit(page)
    return tab
  }

  start() {
    const flags = ["--headless", "--no-sandbox", "--remote-debugging-pipe"]
    this.child = spawn(program, [...flags, `--user-data-dir=${this.profile}`], {
      stdio: ["ignore", "ignore", "ignore", "pipe", "pipe"],
      detached: true,
    })

    let rest = ""
    this.child.stdio[4].setEncoding("utf8").on("error", () => {}).on("data", text => {
      const messages = (rest + text).split("\0")
      rest = messages.pop()
      for (const message of messages.map(JSON.parse)) this.replies.get(message.id)?.(message)
    })
  }

  async kill() {
    if (!this.child) return
    process.kill(-this.child.pid, "SIGKILL")
    await once(this.child, "exit")
    this.child = undefined
  }

  send(method, params, sessionId) {
    const id = ++this.calls
    this.child.stdio[3].write(JSON.stringify({ id, method, params, sessionId }) + "\0")
    return new Promise(resolve => this.replies.set(id, message => resolve(message.result)))
  }
}

class Tab {
  constructor(send) { this.send = send }

  // Gives undefined while the page is being replaced.
  async run(expression) {
    return (await this.send("Runtime.evaluate", { expression, returnByValue: true }))?.result.value
  }

  async until(expression, expected = true) {
    const deadline = Date.now() + 20_000
    let found
    do {
      await sleep(50)
      found = await this.run(expression)
    } while (!isDeepStrictEqual(found, expected) && Date.now() < deadline)
    deepStrictEqual(found, expected, `${expression} gave ${JSON.stringify(found)}`)
  }

  async load(method, params) {
    const before = await this.run("performance.timeOrigin")
    await this.send(method, params)
    await this.until(`performance.timeOrigin != ${before} && !!document.querySelector("h1")`)
  }

  visit(page) { return this.load("Page.navigate", { url: address + page }) }

  reload() { return this.load("Page.reload") }

  async back() {
    const { currentIndex, entries } = await this.send("Page.getNavigationHistory")
    const { id, url } = entries[currentIndex - 1]
    await this.send("Page.navigateToHistoryEntry", { entryId: id })
    await this.until("location.href", url)
  }

  async click(...labels) {
    for (const label of labels) {
      await this.until(`(control => !!control && !control.disabled && !control.click())(
        [...document.querySelectorAll("a, button, label")]
          .find(it => (it.ariaLabel ?? it.textContent).trim().endsWith(${JSON.stringify(label)})))`)
    }
  }

  async rename(name) {
    await this.click("Rename this sitter")
    await this.until(`document.activeElement.matches("dialog input")`)
    await this.run("document.activeElement.select()")
    await this.send("Input.insertText", { text: name })
    await this.click("Save the name")
    await this.until(`document.querySelector(".sitter").textContent`, name)
  }

  // All is well, apart from the choices that are named.
  answer(...choices) {
    return this.click("Try it", "They rest", "Upright", "Both awake", ...choices, "how it felt")
  }

  // The sitter's name, and the two lines above the drawing.
  expectToShow(...texts) {
    const lines = `document.querySelectorAll(".sitter, .advice :is(.eyebrow, h2)")`
    return this.until(`[...${lines}].map(it => it.textContent)`, texts)
  }
}
