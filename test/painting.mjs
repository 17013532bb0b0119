#!/usr/bin/env node
// Paints with a real mouse on the built page, which can scroll and wrap under it.
import assert from "node:assert/strict"
import { setTimeout as sleep } from "node:timers/promises"
import { withPage } from "./support/chromium.mjs"

const sijo = `청산리 / 벽계수야 / 수이 감을 / 자랑 마라
일도 / 창해하면 / 돌아오기 / 어려우니
명월이 / 만공산하니 / 쉬어 간들 / 어떠리`

// Only line 1 has wordings, so the page is shorter when another line is selected.
const draft = "[Emerald / Jade-green] [water / stream] [among / deep in] the hills"

const cell = (line, number) => `[aria-label='Line ${line}, cell ${number}']`

async function middleOf(page, selector) {
  const { x, y, width, height } = await page.boxOf(selector)
  return { x: Math.round(x + width / 2), y: Math.round(y + height / 2) }
}

function strongCells(page) {
  return page.on("body", () => {
    return [...document.querySelectorAll(".line .cell[data-beat=strong]")].map(it => it.ariaLabel)
  })
}

async function setScene(page, width, height, scroll) {
  await page.resize(width, height)
  await page.click("[aria-label='Work on line 1']")
  await page.on("body", (_, top) => scrollTo({ top, behavior: "instant" }), scroll)
}

// Presses at the path's first point, and lets go at its last.
async function stroke(page, [start, ...rest]) {
  await page.moveTo(start)
  await page.pressAt(start)
  await sleep(100)
  for (const point of rest) await page.moveTo(point)
  await page.releaseAt(rest.at(-1) ?? start)
}

// Just these cells are painted, their line is selected, and one Undo takes them all back.
async function expectPainted(page, line, numbers, scene) {
  const expected = numbers.map(number => `Line ${line}, cell ${number}`)
  const painted = await strongCells(page)
  assert.deepEqual(painted, expected, `${scene} painted: ${painted.join("; ")}`)
  assert.equal(await page.on(".line.selected", row => row.dataset.line), `${line}`)
  await page.click("[aria-label=Undo]")
  assert.deepEqual(await strongCells(page), [])
}

async function checkAnotherLine(page) {
  for (const scene of [[1366, 768, 50], [1280, 720, 50], [1440, 900, 0]]) {
    for (const slips of [[], [1]]) {
      await setScene(page, ...scene)
      const start = await middleOf(page, cell(2, 8))
      await stroke(page, [start, ...slips.map(slip => ({ x: start.x + slip, y: start.y }))])
      await expectPainted(page, 2, [8], `a click at ${scene}`)
    }
  }

  await setScene(page, 1366, 768, 50)
  await stroke(page, [await middleOf(page, cell(2, 2)), await middleOf(page, cell(2, 4))])
  await expectPainted(page, 2, [2, 3, 4], "a drag")
}

await withPage(process.env.SITE, async page => {
  await page.beginPoem(sijo)
  await page.type("#draft", draft)
  await checkAnotherLine(page)
})
