#!/usr/bin/env node
// Nothing of a student who's removed is left in what the browser has saved.
import { deepStrictEqual } from 'node:assert'
import { withPage } from './support/chromium.mjs'
import { expectCounts } from './support/steps.mjs'

// Runs in the page, and gives all the text in its storage and its databases.
async function savedText() {
  const answer = (request) => new Promise((resolve) => (request.onsuccess = () => resolve(request.result)))
  async function textOf(value) {
    if (value instanceof Blob) return value.text()
    if (value instanceof ArrayBuffer || ArrayBuffer.isView(value)) return new TextDecoder().decode(value)
    if (value === null || typeof value !== 'object') return String(value)
    return (await Promise.all(Object.values(value).map(textOf))).join('\n')
  }

  const found = [{ ...localStorage }, { ...sessionStorage }]
  for (const { name } of await indexedDB.databases()) {
    const database = await answer(indexedDB.open(name))
    for (const store of database.objectStoreNames) {
      found.push(await answer(database.transaction(store).objectStore(store).getAll()))
    }

    database.close()
  }

  return textOf(found)
}

await withPage(async (page) => {
  const note = 'Ask who wrote the loop'
  async function expectSaved(wanted) {
    // A reload waits for the last change to be saved.
    await page.reload()
    const text = await page.run(savedText)
    deepStrictEqual(['Aziz', 'Bekzod', note].filter((words) => text.includes(words)), wanted)
  }

  await page.click('Try a sample class')
  await page.expectTexts('article h2', ['Aziz & Bekzod'])
  await page.type('Private note', note)
  await expectSaved(['Aziz', 'Bekzod', note])

  await page.click('Homework')
  await page.click('Remove Bekzod')
  await page.click('Remove')
  await expectCounts(page, [7, 16, 0, 0])
  await expectSaved(['Aziz'])
})
