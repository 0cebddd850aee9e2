#!/usr/bin/env node
// In files of the largest size, only her answers count, however many stubs she replaced.
import { deepStrictEqual } from 'node:assert'
import { withPage } from './support/chromium.mjs'
import { addUnpaired, startAssignment, tokensThatCount, within } from './support/steps.mjs'

const students = 10
const example = 'with open("words.txt") as f:\n    for word in f:\n        print(word.upper(), end=", ")\n'
const calls = 'if __name__ == "__main__":\n    data = [4, 5, 3, 5]\n    print(task0(data))\n'
const parameters = ['marks', 'marks, low, high', 'marks', 'names, marks']
const functions = (count, body) =>
  Array.from({ length: count }, (_, i) => `def task${i}(${parameters[i % 4]}):\n${body}`).join('')

// Each line has 7 tokens, and no two students have a run in common.
const answer = (student, lines) => `    n = n * ${student} + 1\n`.repeat(lines)

// Each gives the number of functions, the lines in each answer, and what she deletes around them.
const cases = [
  [1_200, 1, '', ''],
  [1_200, 1, example, calls],
  [4, 780, example, calls],
]

await withPage(async (page) => {
  for (const [count, lines, above, below] of cases) {
    await startAssignment(page, above + functions(count, '    raise TODO("to do")\n') + below)
    const codes = Array.from({ length: students }, (_, i) => functions(count, answer(i, lines)))
    await within(15, `${count} functions in ${codes[0].length} bytes`, () => addUnpaired(page, codes))
    deepStrictEqual(await tokensThatCount(page), Array(students).fill(count * lines * 7))
    await page.click('All assignments')
  }
})
