#!/usr/bin/env node
// In files of the largest size, only her answers count, however many stubs she replaced.
import { deepStrictEqual, ok } from 'node:assert'
import { withPage } from './support/chromium.mjs'

const students = 10
const example = 'with open("words.txt") as f:\n    for word in f:\n        print(word.upper(), end=", ")\n'
const calls = 'if __name__ == "__main__":\n    data = [4, 5, 3, 5]\n    print(task0(data))\n'
const parameters = ['marks', 'marks, low, high', 'marks', 'names, marks']
const functions = (count, body) =>
  Array.from({ length: count }, (_, i) => `def task${i}(${parameters[i % 4]}):\n${body}`).join('')

// Each line has 7 tokens, and no two students have a run in common.
const answer = (student, lines) => `    n = n * ${student} + 1\n`.repeat(lines)

// Each gives the number of functions, the lines in each answer, and what she deletes around them.
const cases = [
  [1_200, 1, '', ''],
  [1_200, 1, example, calls],
  [4, 780, example, calls],
]

await withPage(async (page) => {
  for (const [count, lines, above, below] of cases) {
    await page.click('Start an assignment')
    await page.click('Add starter code')
    await page.type('Code', above + functions(count, '    raise TODO("to do")\n') + below)
    await page.click('Save')

    const start = Date.now()
    const files = Array.from({ length: students }, (_, i) => [`${i}.py`, functions(count, answer(i, lines))])
    await page.chooseFiles(Object.fromEntries(files))
    await page.expectTexts('.tab-name + .badge', [`${students}`, '0', '0', '0'])
    const seconds = (Date.now() - start) / 1_000
    console.log(`${count} functions in ${files[0][1].length} bytes took ${seconds} s`)
    ok(seconds < 15, 'adding the files should take under 15 s')

    const own = await page.run(() =>
      [...document.querySelectorAll('tbody tr')].map((row) => +row.cells[1].innerText.replace(',', '')))
    deepStrictEqual(own, Array(students).fill(count * lines * 7))
    await page.click('All assignments')
  }
})
