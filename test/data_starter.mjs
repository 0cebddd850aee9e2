#!/usr/bin/env node
// A starter with data in it doesn't freeze the page, once a class has replaced its stub.
import { ok } from 'node:assert'
import { withPage } from './support/chromium.mjs'

const students = 25
const answer = 'return sum(marks) / len(marks)'

let seed = 1
const below = (limit) => (seed = (seed * 48_271) % 2_147_483_647) % limit
const listOf = (size, item) => `marks = [\n${Array.from({ length: size }, item).join(',\n')}\n]\n`
const mean = (body) => `def mean(marks):\n    ${body}\n`

// Each gives the starter or an answer, from the body of its function.
const marks = listOf(5_000, () => `    ${2 + below(4)}`)
const bits = listOf(5_000, () => below(2))
const zeros = listOf(2_500, () => 0)
const records = listOf(900, (_, i) => `{\n"name": "Student ${i}",\n"mark": ${below(100)}\n}`)
const cases = [
  ['marks', 'raise NotImplementedError', (body) => marks + mean(body)],
  ['0s and 1s', 'assert False, "TODO"', (body) => mean(body) + bits],
  ['two tables of 0s', 'print("Write me", 1, 2)', (body) => zeros + mean(body) + zeros],
  ['records', 'raise NotImplementedError("mean")', (body) => records + mean(body)],
]

async function timed(what, steps) {
  const start = Date.now()
  await steps()
  const seconds = (Date.now() - start) / 1_000
  console.log(`${what} took ${seconds} s`)
  ok(seconds < 10, `${what} should take under 10 s`)
}

await withPage(async (page) => {
  for (const [name, stub, code] of cases) {
    const counts = () => page.expectTexts('.tab-name + .badge', [`${students}`, '0', '0', '0'])
    await page.click('Start an assignment')
    await page.click('Add starter code')
    await page.type('Code', code(stub))
    await page.click('Save')
    await timed(`${name}: adding the files`, async () => {
      await page.chooseFiles(Object.fromEntries(Array.from({ length: students }, (_, i) => [`${i}.py`, code(answer)])))
      await counts()
    })

    const own = await page.run(() => [...document.querySelectorAll('tbody tr')].map((row) => +row.cells[1].innerText))
    ok(own.length > 0 && own.every((count) => count <= 10), `${name}: ${own} tokens count`)
    await timed(`${name}: a reload`, async () => {
      await page.reload()
      await counts()
    })

    await page.click('All assignments')
  }
})
