#!/usr/bin/env node
// A verdict that's given while another tab scores a new submission is kept, and so is that.
import { setTimeout as sleep } from 'node:timers/promises'
import { withPage } from './support/chromium.mjs'
import { expectCounts } from './support/steps.mjs'

// No two of these rows are alike.
let row = 10_000
const rows = (count) => Array.from({ length: count }, () => `weighted_total = average(marks, weights) + ${row++}\n`).join('')

await withPage(async (first, openTab) => {
  const copied = rows(10)
  await first.click('Start an assignment')
  await first.chooseFiles(
    Object.fromEntries(Array.from({ length: 40 }, (_, i) => [`${i}.py`, (i < 2 ? copied : '') + rows(1_200)])),
  )

  await expectCounts(first, [40, 1, 0, 0])
  await first.reload()
  const second = await openTab()
  for (const [added, gap] of [300, 700, 1_000].entries()) {
    await expectCounts(second, [40 + added, 1, 0, 0])
    await first.click('Homework')
    await Promise.all([
      first.chooseFiles({ [`late ${gap}.py`]: rows(10) }),
      sleep(gap).then(() => second.click('Worth discussing')),
    ])

    await expectCounts(first, [41 + added, 1, 0, 2])
    for (const page of [first, second]) await page.reload()
    await expectCounts(second, [41 + added, 1, 0, 2])
    await second.click('Take it back')
    await expectCounts(first, [41 + added, 1, 0, 0])
  }
})
