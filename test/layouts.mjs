#!/usr/bin/env node
// The N key, on keyboards that are set to other layouts.
import { withPage } from './support/chromium.mjs'

await withPage(async (page) => {
  const press = (code, key) => page.press({ code, key, text: key })
  await page.click('Try a sample class')
  await page.expectTexts('article h2', ['Aziz & Bekzod'])
  await press('KeyN', 'т')
  await page.expectTexts('article h2', ['Jasur & Malika'])

  await page.focus('Private note')
  await press('KeyN', 'т')
  await page.expectValue('Private note', 'т')
  await page.expectTexts('article h2', ['Jasur & Malika'])
})
