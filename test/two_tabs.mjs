#!/usr/bin/env node
// Two tabs keep each other's changes, even when one is too busy to have heard of the other's.
import { setTimeout as sleep } from 'node:timers/promises'
import { withPage } from './support/chromium.mjs'

// No two of these rows are alike.
let row = 10_000
const rows = (count) => Array.from({ length: count }, () => `x = f(a, y) + ${row++}\n`).join('')

// Homework, Pairs, Taught and Notes.
const expectCounts = (page, counts) => page.expectTexts('.tab-name + .badge', counts.map(String))

async function reload(...pages) {
  for (const page of pages) await page.reload()
}

// A submission is added to a large class, and a verdict is given while that's being scored.
await withPage(async (first, openTab) => {
  const copied = rows(10)
  await first.click('Start an assignment')
  await first.chooseFiles(
    Object.fromEntries(Array.from({ length: 40 }, (_, i) => [`${i}.py`, (i < 2 ? copied : '') + rows(2_800)])),
  )

  await expectCounts(first, [40, 1, 0, 0])
  await reload(first)
  const second = await openTab()
  for (const [added, gap] of [300, 700, 1_000].entries()) {
    await expectCounts(second, [40 + added, 1, 0, 0])
    await first.click('Homework')
    await Promise.all([
      first.chooseFiles({ [`late ${gap}.py`]: rows(10) }),
      sleep(gap).then(() => second.click('Worth discussing')),
    ])

    await expectCounts(first, [41 + added, 1, 0, 2])
    await reload(first, second)
    await expectCounts(second, [41 + added, 1, 0, 2])
    await second.click('Take it back')
    await expectCounts(first, [41 + added, 1, 0, 0])
  }
})
