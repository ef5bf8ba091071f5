// Serves the built site on the loopback address, and drives a Chromium of its own through DevTools.
import { spawn } from 'node:child_process'
import { EventEmitter, once } from 'node:events'
import { mkdtempSync, readFileSync, rmSync } from 'node:fs'
import { createServer } from 'node:http'
import { tmpdir } from 'node:os'
import { extname, join } from 'node:path'
import { setTimeout as sleep } from 'node:timers/promises'

const types = { '.html': 'text/html', '.js': 'text/javascript', '.css': 'text/css' }

function serveSite(request, response) {
  const path = request.url === '/' ? '/index.html' : request.url
  try {
    const body = readFileSync(join(process.env.SITE, path))
    response.writeHead(200, { 'content-type': types[extname(path)] ?? 'text/plain' }).end(body)
  } catch {
    response.writeHead(404).end()
  }
}

// `messages` emits each answer by its command's id, and each event by its tab's session and its name.
function connect(chromium) {
  const messages = new EventEmitter()
  let lastId = 0, unread = ''
  chromium.stdio[4].setEncoding('utf8').on('data', text => {
    const [first, ...rest] = text.split('\0')
    unread += first
    for (const next of rest) {
      const message = JSON.parse(unread)
      messages.emit(message.id ?? `${message.sessionId} ${message.method}`, message)
      unread = next
    }
  })

  async function send(method, params = {}, sessionId) {
    chromium.stdio[3].write(JSON.stringify({ id: ++lastId, method, params, sessionId }) + '\0')
    const [{ result, error }] = await once(messages, lastId)
    if (error) throw Error(`${method}: ${error.message}`)
    return result
  }

  return { send, messages }
}

// Asks until the answer passes, and returns the last answer even if time ran out.
export async function poll(ask, passes = Boolean) {
  const deadline = Date.now() + 90_000
  for (;;) {
    const answer = await ask()
    if (passes(answer) || Date.now() > deadline) return answer
    await sleep(100)
  }
}

async function openTab(browser, url, width, height) {
  const { targetId } = await browser.send('Target.createTarget', { url: 'about:blank' })
  const { sessionId } = await browser.send('Target.attachToTarget', { targetId, flatten: true })
  const send = (method, params) => browser.send(method, params, sessionId)
  await send('Emulation.setDeviceMetricsOverride', { width, height, deviceScaleFactor: 1, mobile: false })
  await send('Page.enable')
  await Promise.all([once(browser.messages, `${sessionId} Page.loadEventFired`), send('Page.navigate', { url })])

  // Calls a function in the page. It can't see this script's variables.
  async function run(code, ...values) {
    const expression = `(${code})(...${JSON.stringify(values)})`
    const answer = await send('Runtime.evaluate', { expression, returnByValue: true, awaitPromise: true })
    if (answer.exceptionDetails) throw Error(answer.result.description)
    return answer.result.value
  }

  return { send, run, close: () => browser.send('Target.closeTarget', { targetId }) }
}

// `work` gets the site's address, a folder for its files, and a way to open tabs.
export async function withChromium(work) {
  const folder = mkdtempSync(join(tmpdir(), 'another-leaf-'))
  const server = createServer(serveSite).listen(0, '127.0.0.1')
  await once(server, 'listening')
  const flags = ['--headless', '--remote-debugging-pipe', `--user-data-dir=${folder}`]

  // Chromium won't start as root with its own sandbox. It loads only this site and its printouts.
  if (process.getuid() === 0) flags.push('--no-sandbox')
  const program = process.env.CHROME ?? process.env.CHROME_PATH ?? 'chromium'
  const chromium = spawn(program, flags, { stdio: ['ignore', 'ignore', 'ignore', 'pipe', 'pipe'] })
  const browser = connect(chromium)

  try {
    const site = `http://127.0.0.1:${server.address().port}/`
    await work({ site, folder, open: (url, width, height) => openTab(browser, url, width, height) })
  } finally {
    browser.send('Browser.close')
    await once(chromium, 'exit')
    server.close()
    rmSync(folder, { recursive: true, force: true, maxRetries: 10 })
  }
}
