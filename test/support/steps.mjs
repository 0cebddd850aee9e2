// Steps that the scripts share.
import { ok } from 'node:assert'

export async function startAssignment(page, starter) {
  await page.click('Start an assignment')
  await page.click('Add starter code')
  await page.type('Code', starter)
  await page.click('Save')
}

// The counts on the tabs: Homework, Pairs, Taught and Notes.
export const expectCounts = (page, counts) => page.expectTexts('.tab-name + .badge', counts.map(String))

// Adds a file for each student, and waits until they've been scored and have made no pair.
export async function addUnpaired(page, codes) {
  await page.chooseFiles(Object.fromEntries(codes.map((code, i) => [`${i}.py`, code])))
  await expectCounts(page, [codes.length, 0, 0, 0])
}

// The Submissions table's column of that name.
export const tokensThatCount = (page) =>
  page.run(() => [...document.querySelectorAll('tbody tr')].map((row) => +row.cells[1].innerText.replace(',', '')))

export async function within(limitInSeconds, what, steps) {
  const start = Date.now()
  await steps()
  const seconds = (Date.now() - start) / 1_000
  console.log(`${what} took ${seconds} s`)
  ok(seconds < limitInSeconds, `${what} should take under ${limitInSeconds} s`)
}
