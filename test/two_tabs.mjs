#!/usr/bin/env node
// Two tabs keep each other's changes, even when one is too busy to have heard of the other's.
import { setTimeout as sleep } from 'node:timers/promises'
import { withPage } from './support/chromium.mjs'

async function reload(...pages) {
  for (const page of pages) await page.reload()
}

// Whether an element's whole text is there, or isn't.
const expectShown = (page, selector, text, isShown = true) =>
  page.expect(isShown, (selector, text) =>
    [...document.querySelectorAll(selector)].some((it) => it.innerText.trim() === text), selector, text)

const adding = (name) => ({
  section: 'Homework',
  make: (page) => page.chooseFiles({ [`${name}.py`]: 'x = 1' }),
  check: (page) => expectShown(page, 'td', name),
})

const inDialog = (section, button, code) => ({
  section,
  async prepare(page) {
    await page.click(button)
    await page.type('Code', code)
  },
  make: (page) => page.click('Save'),
  async check(page) {
    await page.click(button)
    await page.expectValue('Code', code)
    await page.click('Cancel')
  },
})

// Changes to the sample class. `make` is the one step that saves.
const changes = {
  verdict: {
    section: 'Pairs',
    make: (page) => page.click('Allowed teamwork'),
    check: (page) => expectShown(page, 'button', 'Take it back'),
  },
  note: {
    section: 'Pairs',
    make: (page) => page.type('Private note', 'Ask about it'),
    check: (page) => page.expectValue('Private note', 'Ask about it'),
  },
  submission: adding('Zafar'),
  another: adding('Yulduz'),
  lesson: {
    ...inDialog('Taught', 'Paste code from class', 'a, b = b, a'),
    check: (page) => expectShown(page, '.lesson h2', 'A passage from class'),
  },
  starter: inDialog('Homework', 'Edit starter code', 'import os'),
  revision: inDialog('Homework', 'Edit Jasur', 'y = 2'),
  removal: {
    section: 'Homework',
    prepare: (page) => page.click('Remove Bekzod'),
    make: (page) => page.click('Remove'),
    check: (page) => expectShown(page, 'td', 'Bekzod', false),
  },
}

const deletion = {
  section: 'All assignments',
  prepare: (page) => page.click('Delete Chorsu bazaar (a sample)'),
  make: (page) => page.click('Delete'),
}

await withPage(async (first, openTab) => {
  const second = await openTab()

  // Each tab is kept busy until both have their change to make, so neither hears of the other's.
  async function makeAtOnce(one, other) {
    const tabs = [[first, one], [second, other]]
    await first.click('Try a sample class')
    await reload(first, second)
    for (const [page, change] of tabs) {
      await page.click(change.section)
      await change.prepare?.(page)
    }

    await Promise.all(tabs.flatMap(([page, change]) => [
      page.run((until) => { while (Date.now() < until); }, Date.now() + 200),
      change.make(page),
    ]))
  }

  const kinds = Object.values(changes).slice(0, -1)
  for (const [index, one] of kinds.entries()) {
    const other = kinds[(index + 1) % kinds.length]
    await makeAtOnce(one, other)
    await expectKept(one, other)
  }

  await makeAtOnce(changes.removal, changes.submission)
  await expectKept(changes.removal, changes.submission)

  async function expectKept(...made) {
    // A chosen file takes a moment to be read.
    await sleep(500)
    await reload(first, second)
    for (const change of made) {
      await first.click(change.section)
      await change.check(first)
    }

    await first.click('All assignments')
  }

  // These can't be kept, so the tab that made them says so, even after a reload.
  for (const [one, other, notice] of [
    [changes.removal, changes.note, 'Your note “Ask about it”: one of its students was removed.'],
    [changes.removal, changes.verdict, 'Your verdict “Allowed teamwork”: one of its students was removed.'],
    [deletion, changes.revision, "Jasur's submission: its assignment was deleted."],
  ]) {
    await makeAtOnce(one, other)
    await second.expectTexts('.unkept li', [notice])
    await reload(second)
    await second.expectTexts('.unkept li', [notice])
    await second.click('Got it')
    await first.expectTexts('.unkept li', [])
    if (one !== deletion) await first.click('All assignments')
  }
})
