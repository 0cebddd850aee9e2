#!/usr/bin/env node
// A starter with data in it doesn't freeze the page, once a class has replaced its stub.
import { ok } from 'node:assert'
import { withPage } from './support/chromium.mjs'
import { addUnpaired, expectCounts, startAssignment, tokensThatCount, within } from './support/steps.mjs'

const students = 25
const answer = 'return sum(marks) / len(marks)'

let seed = 1
const below = (limit) => (seed = (seed * 48_271) % 2_147_483_647) % limit
const listOf = (size, item) => `marks = [\n${Array.from({ length: size }, item).join(',\n')}\n]\n`
const mean = (body) => `def mean(marks):\n    ${body}\n`

// Each gives the starter or an answer, from the body of its function.
const marks = listOf(5_000, () => `    ${2 + below(4)}`)
const bits = listOf(5_000, () => below(2))
const zeros = listOf(2_500, () => 0)
const records = listOf(900, (_, i) => `{\n"name": "Student ${i}",\n"mark": ${below(100)}\n}`)
const cases = [
  ['marks', 'raise NotImplementedError', (body) => marks + mean(body)],
  ['0s and 1s', 'assert False, "TODO"', (body) => mean(body) + bits],
  ['two tables of 0s', 'print("Write me", 1, 2)', (body) => zeros + mean(body) + zeros],
  ['records', 'raise NotImplementedError("mean")', (body) => records + mean(body)],
]

await withPage(async (page) => {
  for (const [name, stub, code] of cases) {
    await startAssignment(page, code(stub))
    await within(10, `${name}: adding the files`, () => addUnpaired(page, Array(students).fill(code(answer))))

    const own = await tokensThatCount(page)
    ok(own.length > 0 && own.every((count) => count <= 10), `${name}: ${own} tokens count`)
    await within(10, `${name}: a reload`, async () => {
      await page.reload()
      await expectCounts(page, [students, 0, 0, 0])
    })

    await page.click('All assignments')
  }
})
