#!/usr/bin/env node
// Paints with a real mouse on the built page, which can scroll and wrap under it.
import assert from "node:assert/strict"
import { setTimeout as sleep } from "node:timers/promises"
import { withPage } from "./support/chromium.mjs"

const sijo = `청산리 / 벽계수야 / 수이 감을 / 자랑 마라
일도 / 창해하면 / 돌아오기 / 어려우니
명월이 / 만공산하니 / 쉬어 간들 / 어떠리`

// Only line 1 has wordings, so the page is shorter when another line is selected.
const draft = "[Emerald / Jade-green] [water / stream] [among / deep in] the hills"

const cell = (line, number) => `[aria-label='Line ${line}, cell ${number}']`

async function middleOf(page, selector) {
  const { x, y, width, height } = await page.boxOf(selector)
  return { x: Math.round(x + width / 2), y: Math.round(y + height / 2) }
}

function strongCells(page) {
  return page.read("body", () => {
    return [...document.querySelectorAll(".line .cell[data-beat=strong]")].map(it => it.ariaLabel)
  })
}

async function setScene(page, width, height, scroll) {
  await page.resize(width, height)
  await page.click("[aria-label='Work on line 1']")
  await page.on("body", (_, top) => scrollTo({ top, behavior: "instant" }), scroll)
}

// Presses at the path's first point, and lets go at its last.
async function stroke(page, [start, ...rest], afterPress = () => {}) {
  await page.moveTo(start)
  await page.pressAt(start)
  await afterPress()
  await sleep(100)
  for (const point of rest) await page.moveTo(point)
  await page.releaseAt(rest.at(-1) ?? start)
}

// Just these cells are painted, their line is selected, and one Undo takes them all back.
async function expectPainted(page, line, numbers, scene) {
  const expected = numbers.map(number => `Line ${line}, cell ${number}`)
  const painted = await strongCells(page)
  assert.deepEqual(painted, expected, `${scene} painted: ${painted.join("; ")}`)
  assert.equal(await page.read(".line.selected", row => row.dataset.line), `${line}`)
  await page.click("[aria-label=Undo]")
  assert.deepEqual(await strongCells(page), [])
}

async function checkAnotherLine(page) {
  for (const scene of [[1366, 768, 50], [1280, 720, 50], [1440, 900, 0]]) {
    for (const slips of [[], [1]]) {
      await setScene(page, ...scene)
      const start = await middleOf(page, cell(2, 8))
      await stroke(page, [start, ...slips.map(slip => ({ x: start.x + slip, y: start.y }))])
      await expectPainted(page, 2, [8], `a click at ${scene}`)
    }
  }

  await setScene(page, 1366, 768, 50)
  await stroke(page, [await middleOf(page, cell(2, 2)), await middleOf(page, cell(2, 4))])
  await expectPainted(page, 2, [2, 3, 4], "a drag")
}

// The other tools act on a click, which she can give up by sliding off the cell.
async function checkSlidingOff(page) {
  await setScene(page, 1366, 768, 0)
  await page.click(".tool:has(.pause)")
  const balance = () => page.read(".line .balance", it => it.textContent)
  const [first, second] = [await middleOf(page, cell(1, 1)), await middleOf(page, cell(1, 2))]
  await stroke(page, [first, second])
  assert.equal(await balance(), "3 + 4 + 4 + 4")
  await stroke(page, [first])
  assert.equal(await balance(), "1 + 2 + 4 + 4 + 4")
}

// The same numbers are drawn on every run.
let seed = 1
function below(limit) {
  seed = seed * 48271 % 2147483647
  return seed % limit
}

// In the narrower windows a line wraps, and in the lowest it can be partly under the tools, or off
// the bottom.
async function drawScene(page) {
  const [width, height] = [[1366, 768], [1280, 720], [1440, 900], [1100, 380], [700, 300]][below(5)]
  const [scroll, line] = [below(300), 1 + below(3)]
  await setScene(page, width, height, scroll)
  return { line, name: `line ${line} at ${width} × ${height}, scrolled by ${scroll}` }
}

// The browser's own answer to which of a line's cells show along a path.
function cellsAlong(page, line, path) {
  return page.read(`.line[data-line='${line}']`, (row, points) => {
    const hits = new Set()
    points.forEach((to, at) => {
      const from = points[at - 1] ?? to
      const steps = Math.ceil(Math.hypot(to.x - from.x, to.y - from.y) / 2) + 1
      for (let step = 0; step <= steps; step++) {
        const [x, y] = ["x", "y"].map(axis => from[axis] + (to[axis] - from[axis]) * step / steps)
        hits.add(document.elementFromPoint(x, y)?.closest(".cell"))
      }
    })

    return [...row.querySelectorAll(".cell")].flatMap((it, at) => hits.has(it) ? [at + 1] : [])
  }, path)
}

// Returns null if the path only grazes a cell, since then either answer would be fair.
async function cellsClearlyAlong(page, line, path) {
  const answers = []
  for (const [right, down] of [[0, 0], [-4, -4], [-4, 4], [4, -4], [4, 4]]) {
    answers.push(await cellsAlong(page, line, path.map(({ x, y }) => ({ x: x + right, y: y + down }))))
  }

  return new Set(answers.map(String)).size === 1 ? answers[0] : null
}

// A point on a line's cells or near them.
async function drawPoint(page, line) {
  const { x, y, width, height } = await page.boxOf(`.line[data-line='${line}'] .phrases`)
  return { x: Math.round(x) - 30 + below(Math.round(width)), y: Math.round(y) - 30 + below(Math.round(height) + 60) }
}

// Draws a scene, and paths in it until `cellsOf` finds cells for one. A line may be out of sight.
async function drawCase(page, drawPath, cellsOf) {
  for (;;) {
    const { line, name } = await drawScene(page)
    for (let tries = 0; tries < 10; tries++) {
      const start = await drawPoint(page, line)
      if ((await cellsAlong(page, line, [start])).length === 0) continue
      const path = await drawPath(start, line)
      const cells = await cellsOf(line, path)
      if (cells) return { line, path, cells, name: `${JSON.stringify(path)} on ${name}` }
    }
  }
}

// Another tab or the wheel can move the page while the button is down, and a click is still a click.
async function checkClick(page) {
  const slip = start => [start, { x: start.x + below(5) - 2, y: start.y + below(5) - 2 }]
  const { line, path, cells, name } = await drawCase(page, slip, async (row, [start, end]) => {
    const pressed = await cellsAlong(page, row, [start])
    return String(pressed) === String(await cellsAlong(page, row, [end])) ? pressed : null
  })

  const move = by => page.on(".lines", (lines, it) => lines.style.translate = it, by)
  await stroke(page, path, () => move(`${57 * (below(3) - 1)}px ${52 * (below(3) - 1)}px`))
  await move("")
  await expectPainted(page, line, cells, `a click along ${name}`)
}

async function checkDrag(page) {
  async function wander(start, row) {
    const points = [start]
    for (let turns = below(3); turns >= 0; turns--) points.push(await drawPoint(page, row))
    return points
  }

  const { line, path, cells, name } = await drawCase(page, wander, (...it) => cellsClearlyAlong(page, ...it))
  await stroke(page, path)
  await expectPainted(page, line, cells, `a drag along ${name}`)
}

await withPage(process.env.SITE, async page => {
  await page.beginPoem(sijo)
  await page.type("#draft", draft)
  await checkAnotherLine(page)
  for (let done = 0; done < 20; done++) await checkClick(page)
  for (let done = 0; done < 25; done++) await checkDrag(page)
  await checkSlidingOff(page)
})
