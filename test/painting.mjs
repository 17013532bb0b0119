#!/usr/bin/env node
// Paints with a real mouse on the built page, which can scroll and wrap under it.
import assert from "node:assert/strict"
import { setTimeout as sleep } from "node:timers/promises"
import { withPage } from "./support/chromium.mjs"

const sijo = `청산리 / 벽계수야 / 수이 감을 / 자랑 마라
일도 / 창해하면 / 돌아오기 / 어려우니
명월이 / 만공산하니 / 쉬어 간들 / 어떠리`

// Only line 1 has wordings, so the page is shorter when another line is selected.
const draft = "[Emerald / Jade-green] [water / stream] [among / deep in] the hills"

const cell = (line, number) => `[aria-label='Line ${line}, cell ${number}']`

async function middleOf(page, selector) {
  const { x, y, width, height } = await page.boxOf(selector)
  return { x: Math.round(x + width / 2), y: Math.round(y + height / 2) }
}

function strongCells(page) {
  return page.on("body", () => {
    return [...document.querySelectorAll(".line .cell[data-beat=strong]")].map(it => it.ariaLabel)
  })
}

async function setScene(page, width, height, scroll) {
  await page.resize(width, height)
  await page.click("[aria-label='Work on line 1']")
  await page.on("body", (_, top) => scrollTo({ top, behavior: "instant" }), scroll)
}

// Presses at the path's first point, and lets go at its last.
async function stroke(page, [start, ...rest], afterPress = () => {}) {
  await page.moveTo(start)
  await page.pressAt(start)
  await afterPress()
  await sleep(100)
  for (const point of rest) await page.moveTo(point)
  await page.releaseAt(rest.at(-1) ?? start)
}

// Just these cells are painted, their line is selected, and one Undo takes them all back.
async function expectPainted(page, line, numbers, scene) {
  const expected = numbers.map(number => `Line ${line}, cell ${number}`)
  const painted = await strongCells(page)
  assert.deepEqual(painted, expected, `${scene} painted: ${painted.join("; ")}`)
  assert.equal(await page.on(".line.selected", row => row.dataset.line), `${line}`)
  await page.click("[aria-label=Undo]")
  assert.deepEqual(await strongCells(page), [])
}

async function checkAnotherLine(page) {
  for (const scene of [[1366, 768, 50], [1280, 720, 50], [1440, 900, 0]]) {
    for (const slips of [[], [1]]) {
      await setScene(page, ...scene)
      const start = await middleOf(page, cell(2, 8))
      await stroke(page, [start, ...slips.map(slip => ({ x: start.x + slip, y: start.y }))])
      await expectPainted(page, 2, [8], `a click at ${scene}`)
    }
  }

  await setScene(page, 1366, 768, 50)
  await stroke(page, [await middleOf(page, cell(2, 2)), await middleOf(page, cell(2, 4))])
  await expectPainted(page, 2, [2, 3, 4], "a drag")
}

// The same numbers are drawn on every run.
let seed = 1
function below(limit) {
  seed = seed * 48271 % 2147483647
  return seed % limit
}

// In the narrower windows a line wraps, and in the lowest it can be partly under the tools, or off
// the bottom.
async function drawScene(page) {
  const [width, height] = [[1366, 768], [1280, 720], [1440, 900], [1100, 380], [700, 300]][below(5)]
  const [scroll, line] = [below(300), 1 + below(3)]
  await setScene(page, width, height, scroll)
  return { line, name: `line ${line} at ${width} × ${height}, scrolled by ${scroll}` }
}

// The browser's own answer to which of a line's cells show along a path.
function cellsAlong(page, line, path) {
  return page.on(`.line[data-line='${line}']`, (row, points) => {
    const hits = new Set()
    points.forEach((to, at) => {
      const from = points[at - 1] ?? to
      const steps = Math.ceil(Math.hypot(to.x - from.x, to.y - from.y) / 2) + 1
      for (let step = 0; step <= steps; step++) {
        const [x, y] = ["x", "y"].map(axis => from[axis] + (to[axis] - from[axis]) * step / steps)
        hits.add(document.elementFromPoint(x, y)?.closest(".cell"))
      }
    })

    return [...row.querySelectorAll(".cell")].flatMap((it, at) => hits.has(it) ? [at + 1] : [])
  }, path)
}

// Returns null if the path only grazes a cell, since then either answer would be fair.
async function cellsClearlyAlong(page, line, path) {
  const answers = []
  for (const [right, down] of [[0, 0], [-4, -4], [-4, 4], [4, -4], [4, 4]]) {
    answers.push(await cellsAlong(page, line, path.map(({ x, y }) => ({ x: x + right, y: y + down }))))
  }

  return new Set(answers.map(String)).size === 1 ? answers[0] : null
}

// A point on a line's cells or near them.
async function drawPoint(page, line) {
  const { x, y, width, height } = await page.boxOf(`.line[data-line='${line}'] .phrases`)
  return { x: Math.round(x) - 30 + below(Math.round(width)), y: Math.round(y) - 30 + below(Math.round(height) + 60) }
}

// Another tab or the wheel can move the page while the button is down, and a click is still a click.
async function checkClicks(page) {
  for (let done = 0; done < 20;) {
    const { line, name } = await drawScene(page)
    const start = await drawPoint(page, line)
    const path = [start, { x: start.x + below(5) - 2, y: start.y + below(5) - 2 }]
    const [pressed, slipped] = [await cellsAlong(page, line, [start]), await cellsAlong(page, line, path.slice(1))]
    if (pressed.length === 0 || pressed[0] !== slipped[0]) continue

    const move = (left, top) => page.on(".lines", (lines, by) => lines.style.translate = by, `${left}px ${top}px`)
    await stroke(page, path, () => move(57 * (below(3) - 1), 52 * (below(3) - 1)))
    await move(0, 0)
    await expectPainted(page, line, pressed, `a click along ${JSON.stringify(path)} on ${name}`)
    done++
  }
}

async function checkDrags(page) {
  for (let done = 0; done < 25;) {
    const { line, name } = await drawScene(page)
    const path = [await drawPoint(page, line)]
    if ((await cellsAlong(page, line, path)).length === 0) continue
    for (let turns = below(3); turns >= 0; turns--) path.push(await drawPoint(page, line))
    const crossed = await cellsClearlyAlong(page, line, path)
    if (!crossed) continue

    await stroke(page, path)
    await expectPainted(page, line, crossed, `a drag along ${JSON.stringify(path)} on ${name}`)
    done++
  }
}

await withPage(process.env.SITE, async page => {
  await page.beginPoem(sijo)
  await page.type("#draft", draft)
  await checkAnotherLine(page)
  await checkClicks(page)
  await checkDrags(page)
})
