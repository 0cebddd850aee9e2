#!/usr/bin/env node
// The N key, on keyboards that are set to other layouts.
import { withPage } from './support/chromium.mjs'

const [alt, ctrl, meta] = [1, 2, 4]

// A key's place, what it types, and anything that's held with it.
const goOn = {
  'Russian': ['KeyN', 'т'],
  'Russian with Caps Lock': ['KeyN', 'Т'],
  'Greek': ['KeyN', 'ν'],
  'Arabic': ['KeyN', 'ى'],
  'Hebrew': ['KeyN', 'מ'],
  'Georgian': ['KeyN', 'ნ'],
  'Thai, where it types a vowel sign': ['KeyN', '\u0e37'],
  'English': ['KeyN', 'n'],
  "Dvorak's N": ['KeyL', 'n'],
}

const stay = {
  "Dvorak's B": ['KeyN', 'b'],
  'a Latin letter with an accent': ['KeyN', 'ñ'],
  "Uzbek's apostrophe": ['KeyN', 'ʻ'],
  'punctuation': ['KeyN', "'"],
  "Russian's own N": ['KeyY', 'н'],
  'т in another place': ['KeyT', 'т'],
  'Russian with Alt': ['KeyN', 'т', alt],
  'Russian with Ctrl': ['KeyN', 'т', ctrl],
  'Russian with Meta': ['KeyN', 'т', meta],
}

await withPage(async (page) => {
  const press = (code, key, modifiers) => page.press({ code, key, modifiers, text: key })
  await page.click('Try a sample class')
  await page.expectTexts('article h2', ['Aziz & Bekzod'])
  await press('KeyN', 'т')
  await page.expectTexts('article h2', ['Dilnoza & Kamola'])

  await page.focus('Private note')
  await press('KeyN', 'т')
  await page.expectValue('Private note', 'т')
  await page.expectTexts('article h2', ['Dilnoza & Kamola'])

  // With only three pairs, two steps on would look like one step back.
  await page.run(() => document.querySelector('.queue [aria-expanded]').click())
  await page.expectTexts('.reviewed', ['0 of 22 pairs reviewed'])

  // A plain N follows each key, so that there's always a change to wait for.
  const queue = await page.run(() => {
    document.activeElement.blur()
    return [...document.querySelectorAll('.queue .names')].map((it) => it.innerText)
  })

  let open = 1
  for (const [layout, key] of Object.entries({ ...goOn, ...stay })) {
    console.log(layout)
    await press(...key)
    await press('KeyN', 'n')
    open = (open + (layout in goOn ? 2 : 1)) % queue.length
    await page.expectTexts('article h2', [queue[open]])
  }
})
