// Opens the built site in Chromium, for input that a page test can't send.
import { spawn } from 'node:child_process'
import { once } from 'node:events'
import { mkdtemp, readFile, rm } from 'node:fs/promises'
import { createServer } from 'node:http'
import { tmpdir } from 'node:os'
import { extname, join } from 'node:path'
import { setTimeout as sleep } from 'node:timers/promises'
import { deepStrictEqual } from 'node:assert'
import { isDeepStrictEqual } from 'node:util'

const timeLimit = 120_000
const patience = 20_000
const types = { '.html': 'text/html', '.js': 'text/javascript', '.svg': 'image/svg+xml' }

// The steps get the page, and a function that opens it in another tab.
export async function withPage(steps) {
  const server = await serve(process.env.SITE)
  const profile = await mkdtemp(join(tmpdir(), 'lookalike-'))
  const flags = ['--headless', '--remote-debugging-pipe', `--user-data-dir=${profile}`]
  // Chromium won't start as root with its sandbox, and it opens nothing but this site.
  if (process.getuid?.() === 0) flags.push('--no-sandbox')
  const browser = spawn(process.env.CHROME_PATH ?? process.env.CHROME ?? 'chromium', flags, {
    stdio: ['ignore', 'ignore', 'ignore', 'pipe', 'pipe'],
    timeout: timeLimit,
  })

  const closed = once(browser, 'close')
  const send = connect(browser)
  async function openTab() {
    const { targetId } = await send('Target.createTarget', { url: 'about:blank' })
    const { sessionId } = await send('Target.attachToTarget', { targetId, flatten: true })
    const page = pageOf((method, params) => send(method, params, sessionId))
    await page.send('Emulation.setFocusEmulationEnabled', { enabled: true })
    await page.send('Page.navigate', { url: `http://127.0.0.1:${server.address().port}/` })
    return page
  }

  try {
    await send('Browser.grantPermissions', { permissions: ['clipboardReadWrite', 'clipboardSanitizedWrite'] })
    await steps(await openTab(), openTab)
  } finally {
    send('Browser.close').catch(() => {})
    await closed
    server.close()
    await rm(profile, { recursive: true, force: true, maxRetries: 5 })
  }
}

async function serve(folder) {
  const server = createServer(async (request, response) => {
    const path = new URL(request.url, 'http://site').pathname.replace(/\/$/, '/index.html')
    const body = await readFile(join(folder, path)).catch(() => null)
    response.writeHead(body ? 200 : 404, { 'content-type': types[extname(path)] ?? 'text/plain' })
    response.end(body)
  })

  await once(server.listen(0, '127.0.0.1'), 'listening')
  return server
}

// Speaks the DevTools protocol, in which each message ends with a zero byte.
function connect(browser) {
  const waiting = new Map()
  let lastId = 0, unread = ''
  browser.stdio[4].setEncoding('utf8').on('data', (text) => {
    const messages = (unread + text).split('\0')
    unread = messages.pop()
    for (const message of messages.map((it) => JSON.parse(it))) waiting.get(message.id)?.(message)
  })

  browser.on('exit', () => waiting.forEach((answer) => answer({ error: { message: 'Chromium has gone' } })))
  return async (method, params = {}, sessionId) => {
    const answered = new Promise((resolve) => waiting.set(++lastId, resolve))
    browser.stdio[3].write(JSON.stringify({ id: lastId, method, params, sessionId }) + '\0')
    const { result, error } = await answered
    if (error) throw new Error(`${method}: ${error.message}`)
    return result
  }
}

function pageOf(send) {
  // Runs a function in the page.
  async function run(code, ...values) {
    const { result, exceptionDetails } = await send('Runtime.evaluate', {
      expression: `(${code})(...${JSON.stringify(values)})`,
      awaitPromise: true,
      returnByValue: true,
    })

    if (exceptionDetails) throw new Error(exceptionDetails.exception.description)
    return result.value
  }

  // Waits for such a function to return what's wanted. It may fail while the page is loading.
  async function expect(wanted, code, ...values) {
    const deadline = Date.now() + patience
    for (;;) {
      const found = await run(code, ...values).catch((error) => error)
      if (isDeepStrictEqual(found, wanted) || Date.now() > deadline) return deepStrictEqual(found, wanted)
      await sleep(50)
    }
  }

  return {
    send,
    run,
    expect,
    click: (label) => expect(true, (label) => {
      [...document.querySelectorAll('button')]
        .find((it) => it.innerText.trim().split('\n')[0] === label || it.ariaLabel === label)
        .click()
      return true
    }, label),
    type: (label, text) => expect(true, (label, text) => {
      const field = document.querySelector(`[aria-label="${label}"]`)
      field.value = text
      return field.dispatchEvent(new Event('input', { bubbles: true }))
    }, label, text),
    // `files` has each file's text by its name.
    chooseFiles: (files) => expect(true, (files) => {
      const field = document.querySelector('input[type=file]'), chosen = new DataTransfer()
      for (const [name, text] of Object.entries(files)) chosen.items.add(new File([text], name))
      field.files = chosen.files
      return field.dispatchEvent(new Event('change', { bubbles: true }))
    }, files),
    // Waits until the page no longer asks her to stay, as it does while it's saving. Then waits
    // for the new one to be drawn, since until then another tab can change which assignment it opens.
    async reload() {
      await expect(true, () => (window.isOld = window.dispatchEvent(new Event('beforeunload', { cancelable: true }))))
      await send('Page.reload')
      await expect(true, () => !('isOld' in window) && document.querySelector('main') !== null)
    },
    focus: (label) => expect(label, (label) => {
      document.querySelector(`[aria-label="${label}"]`).focus()
      return document.activeElement.ariaLabel
    }, label),
    async press(key) {
      await send('Input.dispatchKeyEvent', { type: 'keyDown', ...key })
      await send('Input.dispatchKeyEvent', { type: 'keyUp', key: key.key, code: key.code })
    },
    expectValue: (label, value) =>
      expect(value, (label) => document.querySelector(`[aria-label="${label}"]`).value, label),
    expectTexts: (selector, texts) =>
      expect(texts, (selector) => [...document.querySelectorAll(selector)].map((it) => it.innerText), selector),
  }
}
