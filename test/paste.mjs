#!/usr/bin/env node
// Text that's pasted along with a picture reaches the code field, and isn't taken for a file.
import { withPage } from './support/chromium.mjs'

async function paste(page, label, text) {
  await page.focus(label)
  await page.run(async (text) => {
    const canvas = new OffscreenCanvas(1, 1)
    canvas.getContext('2d')
    const contents = { 'image/png': await canvas.convertToBlob() }
    if (text) contents['text/plain'] = text
    await navigator.clipboard.write([new ClipboardItem(contents)])
  }, text)

  await page.press({ key: 'v', code: 'KeyV', modifiers: 2, commands: ['paste'] })
}

await withPage(async (page) => {
  await page.click('Start an assignment')
  await paste(page, 'Their code', 'x = 1')
  await page.expectValue('Their code', 'x = 1')

  await page.click('Add starter code')
  await paste(page, 'Code', 'x = 1')
  await page.expectValue('Code', 'x = 1')
  await page.click('Save')
  await page.expectTexts('dialog', [])

  // A picture by itself is taken for a file, and it's the only one that was.
  await paste(page, 'Their code', '')
  await page.expectTexts('.alert li', ["image.png: This isn't a UTF-8 text file."])
})
