// Drives the built site in a real Chromium, for what a page test can't do: refuse storage, or give
// each window a process of its own.
import { spawn } from "node:child_process"
import { once } from "node:events"
import { mkdtemp, readFile, rm } from "node:fs/promises"
import { createServer } from "node:http"
import { tmpdir } from "node:os"
import { extname, join } from "node:path"
import { setTimeout as sleep } from "node:timers/promises"

const types = { ".html": "text/html", ".css": "text/css", ".js": "text/javascript" }

// Serves the site, and gives `work` a function that starts a fresh browser.
export async function withChromium(work, site = () => process.env.SITE) {
  const server = createServer(async (request, response) => {
    const path = new URL(request.url, "http://site").pathname.replace(/^\/$/, "/index.html")
    const body = await readFile(join(site(), path)).catch(() => null)
    response.writeHead(body ? 200 : 404, { "content-type": types[extname(path)] ?? "" }).end(body)
  })
  await once(server.listen(0, "127.0.0.1"), "listening")

  const profile = await mkdtemp(join(tmpdir(), "quiet-stars-"))
  const flags = ["--headless", "--remote-debugging-pipe", `--user-data-dir=${profile}`]
  if (process.getuid() === 0) flags.push("--no-sandbox") // Root can't have Chromium's sandbox.
  const chromium = spawn(process.env.CHROME_PATH ?? "chromium", flags, {
    stdio: ["ignore", "ignore", "ignore", "pipe", "pipe"],
  })
  const send = connect(chromium.stdio[3], chromium.stdio[4])
  try {
    await work(() => openBrowser(send, `http://127.0.0.1:${server.address().port}`))
  } finally {
    send("Browser.close")
    await once(chromium, "exit")
    server.close()
    await rm(profile, { recursive: true, force: true, maxRetries: 10 })
  }
}

function connect(input, output) {
  const waiting = new Map()
  let [count, unread] = [0, ""]
  const send = (method, params = {}, sessionId) => new Promise((resolve, reject) => {
    waiting.set(++count, reply => reply.error ? reject(Error(reply.error.message)) : resolve(reply.result))
    input.write(JSON.stringify({ id: count, method, params, sessionId }) + "\0")
  })

  output.setEncoding("utf8").on("data", chunk => {
    const messages = (unread + chunk).split("\0")
    unread = messages.pop()
    for (const message of messages.map(text => JSON.parse(text))) {
      waiting.get(message.id)?.(message)
      if (message.method === "Page.javascriptDialogOpening") {
        send("Page.handleJavaScriptDialog", { accept: true }, message.sessionId)
      }
    }
  })

  return send
}

async function openBrowser(send, origin) {
  const { browserContextId } = await send("Target.createBrowserContext")
  return {
    close: () => send("Target.disposeBrowserContext", { browserContextId }),

    // `prelude` runs before the page's own scripts, at each load.
    async open(address, { prelude = "", isStill = true } = {}) {
      const target = { url: "about:blank", browserContextId, newWindow: true }
      const { targetId } = await send("Target.createTarget", target)
      const { sessionId } = await send("Target.attachToTarget", { targetId, flatten: true })
      const tab = new Tab((method, params) => send(method, params, sessionId), origin)
      const motion = { name: "prefers-reduced-motion", value: isStill ? "reduce" : "no-preference" }
      await tab.send("Page.enable")
      await tab.send("Emulation.setEmulatedMedia", { features: [motion] })
      await tab.send("Page.addScriptToEvaluateOnNewDocument", { source: prelude })
      await tab.visit(address)
      return tab
    },
  }
}

// Finds an enabled control by its label, or by how its text begins.
const control = label => `[...document.querySelectorAll("button, input, select")].find(it =>
  !it.disabled && (it.ariaLabel ?? it.textContent.trim()).startsWith(${JSON.stringify(label)}))`

class Tab {
  constructor(send, origin) { Object.assign(this, { send, origin }) }

  async run(expression) {
    const answer = await this.send("Runtime.evaluate", { expression, awaitPromise: true, returnByValue: true })
    if (answer.exceptionDetails) throw Error(answer.exceptionDetails.exception.description)
    return answer.result.value
  }

  // The condition is an expression for the page, or else a function.
  async until(condition) {
    const holds = typeof condition === "string" ? () => this.run(`!!(${condition})`) : condition
    for (const end = Date.now() + 30_000; !await holds(); await sleep(50)) {
      if (Date.now() > end) throw Error(`Never true: ${condition}\n${await this.text()}`)
    }
  }

  async visit(address) {
    await this.send("Page.navigate", { url: this.origin + address })
    await this.until(`document.querySelector(".ship")`)
  }

  text(selector = "body") { return this.run(`document.querySelector("${selector}").innerText`) }
  shows(text) { return this.until(`document.body.innerText.includes(${JSON.stringify(text)})`) }
  has(label) { return this.run(`!!${control(label)}`) }

  async click(...labels) {
    for (const label of labels) {
      await this.until(control(label))
      await this.run(`${control(label)}.click()`)
    }
  }

  async type(label, text) {
    await this.until(control(label))
    await this.run(`{
      const field = ${control(label)}
      field.value = ${JSON.stringify(text)}
      for (const name of ["input", "change"]) field.dispatchEvent(new Event(name, { bubbles: true }))
    }`)
  }
}
