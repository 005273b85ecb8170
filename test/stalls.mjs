#!/usr/bin/env node
// Gives the built site two routes at the limits in Chromium, and fails if the page ever answers
// nothing for a second. A page test can't see that, since its clock stands still during work.
import { spawn } from "node:child_process"
import fs from "node:fs"
import http from "node:http"
import os from "node:os"
import path from "node:path"
import { setTimeout as sleep } from "node:timers/promises"

const longestStall = 1000

// It has 60 corners and 24 bolts. Many changes look promising on it, and none passes.
const routeA = fs.readFileSync(new URL("route_a.txt", import.meta.url), "utf8")

// With short slings and a full kit, the same rock has a long list of advice to fold.
const unracked = routeA.replace(/(bolt \S+) \d+/g, "$1").replace(/kit.*/, "kit 30 30 30 30 30")

const server = http.createServer((request, response) => {
  const file = path.join(process.env.SITE, request.url === "/" ? "index.html" : request.url)
  if (!fs.existsSync(file)) return response.writeHead(404).end()
  const type = file.endsWith(".js") ? "text/javascript" : "text/html"
  response.writeHead(200, { "content-type": type }).end(fs.readFileSync(file))
})
await new Promise(resolve => server.listen(0, "127.0.0.1", resolve))

const profile = fs.mkdtempSync(path.join(os.tmpdir(), "stalls-"))
const chromium = spawn(
  process.env.CHROME_PATH ?? "chromium",
  ["--headless", "--no-sandbox", "--remote-debugging-pipe", `--user-data-dir=${profile}`],
  { stdio: ["ignore", "ignore", "ignore", "pipe", "pipe"] },
)

// The pipes break as Chromium ends, and its helpers write to the profile for a moment after that.
for (const pipe of chromium.stdio.slice(3)) pipe.on("error", () => {})
chromium.on("exit", async () => {
  await sleep(500)
  fs.rmSync(profile, { recursive: true, force: true, maxRetries: 10 })
  process.exit()
})

process.exitCode = 1
setTimeout(() => {
  console.error("the page didn't finish in five minutes")
  chromium.kill()
}, 300_000)

// Chromium's messages are JSON, and each ends in a zero byte.
const waiting = []
let unread = "", sessionId
chromium.stdio[4].setEncoding("utf8").on("data", text => {
  const messages = (unread + text).split("\0")
  unread = messages.pop()
  for (const { id, result } of messages.map(it => JSON.parse(it))) waiting[id]?.(result)
})

function send(method, params = {}) {
  return new Promise(resolve => {
    const id = waiting.push(resolve) - 1
    chromium.stdio[3].write(JSON.stringify({ id, method, params, sessionId }) + "\0")
  })
}

// Calls a function in the page.
async function inPage(f, ...values) {
  const expression = `(${f})(...${JSON.stringify(values)})`
  const answer = await send("Runtime.evaluate", { expression, returnByValue: true })
  if (answer?.exceptionDetails) throw new Error(answer.result.description)
  return answer?.result.value
}

async function until(condition) {
  while (!await inPage(condition)) await sleep(20)
}

// The click gets a task of its own, so that the browser times it.
const click = label => inPage(label => {
  const buttons = [...document.querySelectorAll("button")]
  const button = buttons.find(it => (it.ariaLabel ?? it.textContent) === label)
  setTimeout(() => button.click())
}, label)

async function useMeasurements(route) {
  await click("Measurements")
  await until(() => document.querySelector("textarea") !== null)
  await inPage(() => document.querySelector("textarea").select())
  await send("Input.insertText", { text: route })
  await click("Use these")
}

const hasAdvice = () => document.querySelector(".suggestions")?.ariaBusy === "false"

async function expectNoStall(name, step) {
  await inPage(() => { stalls.length = 0 })
  await step()
  await until(() => document.querySelector(".suggestions")?.ariaBusy === "true")
  const start = Date.now()
  await until(hasAdvice)
  const total = Date.now() - start
  await sleep(200)
  const stall = await inPage(() => Math.round(Math.max(0, ...stalls)))
  console.log(`${name}: the advice took ${total} ms, and the longest stall was ${stall} ms`)
  if (stall > longestStall) throw new Error("the page stalled for too long")
}

try {
  const { targetId } = await send("Target.createTarget", { url: "about:blank" })
  sessionId = (await send("Target.attachToTarget", { targetId, flatten: true })).sessionId
  await send("Page.enable")
  await send("Page.addScriptToEvaluateOnNewDocument", {
    source: `var stalls = []
      new PerformanceObserver(tasks => stalls.push(...tasks.getEntries().map(it => it.duration)))
        .observe({ type: "longtask" })`,
  })
  await send("Page.navigate", { url: `http://127.0.0.1:${server.address().port}/` })
  await until(hasAdvice)

  await expectNoStall("route A", () => useMeasurements(routeA))
  await expectNoStall("one more sling", () => click("One more 18 cm sling"))
  await expectNoStall("a reload", () => send("Page.reload"))
  await expectNoStall("short slings and a full kit", () => useMeasurements(unracked))
  process.exitCode = 0
} catch (error) {
  console.error(error.message)
}

chromium.kill()
