#!/usr/bin/env node
// A high-contrast theme takes away the page's own colors. The four beats have to be told apart there too.
import assert from "node:assert/strict"
import { withPage } from "./support/chromium.mjs"

const beats = ["strong", "weak", "either", "optional"]

// The element's rows of pixels, each of which is true if it's light.
async function pixelsOf(page, selector) {
  const { x, y, width, height } = await page.boxOf(selector)
  const box = { x: Math.round(x), y: Math.round(y), width: Math.floor(width), height: Math.floor(height) }
  return page.read("body", async (_, png) => {
    const image = await createImageBitmap(new Blob([Uint8Array.from(atob(png), it => it.charCodeAt())]))
    const canvas = new OffscreenCanvas(image.width, image.height).getContext("2d")
    canvas.drawImage(image, 0, 0)
    const { data } = canvas.getImageData(0, 0, image.width, image.height)
    const isLight = at => data[at] + data[at + 1] + data[at + 2] > 384
    return Array.from({ length: image.height }, (_, row) => {
      return Array.from({ length: image.width }, (_, column) => isLight(4 * (row * image.width + column)))
    })
  }, await page.picture(box, 0))
}

// A change of the small mark alone comes to under 3%.
function expectApart(pictures, place) {
  pictures.forEach((picture, at) => pictures.slice(0, at).forEach((other, earlier) => {
    const differences = picture.flatMap((row, y) => row.map((isLight, x) => isLight !== other[y][x]))
    const percent = Math.round(100 * differences.filter(Boolean).length / differences.length)
    assert.ok(percent >= 5, `${beats[earlier]} and ${beats[at]} differ in ${percent}% of ${place}`)
  }))
}

// What a brush and a cell can have in common at their different sizes.
function shapeOf(picture) {
  const isLightAt = down => picture[Math.floor(picture.length * down)][Math.floor(picture[0].length / 4)]
  const edge = picture[0].slice(picture[0].length / 4, -picture[0].length / 4)
  return { top: isLightAt(0.25), bottom: isLightAt(0.75), isDashed: new Set(edge).size > 1 }
}

async function picturesOf(page, selectorOf) {
  const pictures = []
  for (const beat of beats) pictures.push(await pixelsOf(page, await selectorOf(beat)))
  return pictures
}

async function checkPaintedLine(page, scheme) {
  await page.type("#draft", "")
  const cells = await picturesOf(page, beat => `.line [data-beat=${beat}]`)
  const brushes = await picturesOf(page, beat => `.tool [data-beat=${beat}]`)
  expectApart(cells, `the grid, in ${scheme}`)
  expectApart(brushes, `the brushes, in ${scheme}`)
  assert.deepEqual(brushes.map(shapeOf), cells.map(shapeOf))
  await page.type("#draft", "Cold as stone")
  expectApart(await picturesOf(page, beat => `.candidates [data-beat=${beat}]`), `the ranking, in ${scheme}`)
}

// Gives one element each beat in turn, so that nothing else can tell them apart.
async function checkPlace(page, selector, scheme) {
  const setBeat = beat => page.on(selector, (element, it) => element.dataset.beat = it, beat)
  const own = await page.read(selector, element => element.dataset.beat)
  expectApart(await picturesOf(page, beat => setBeat(beat).then(() => selector)), `${selector}, in ${scheme}`)
  await setBeat(own)
}

async function checkEveryPlace(page, scheme) {
  await page.type("#draft", "Cold white stone, deep in the hills\nCold\nCold ^ as stone, ^ the hidden mountain stream")
  for (const selector of [
    ".line .cell",
    ".candidates .clash",
    ".candidates .gap",
    ".candidates .spare",
    ".candidates .cell:has(.extra)",
    ".tool[aria-pressed=true] .swatch",
  ]) {
    await checkPlace(page, selector, scheme)
  }

  for (const [opener, selectors] of [
    ["[aria-label='How it works']", [".legend .swatch"]],
    [".word", [".stress[aria-pressed=true] .swatch", ".stress[aria-pressed=false] .swatch"]],
  ]) {
    await page.click(opener)
    for (const selector of selectors) await checkPlace(page, selector, scheme)
    await page.click(".help [aria-label=Close], .word-editor footer button")
  }
}

await withPage(process.env.SITE, async page => {
  await page.beginPoem("")
  for (const [at, beat] of beats.entries()) {
    await page.click(`.tool:has([data-beat=${beat}])`)
    await page.click(`[aria-label='Line 1, cell ${at + 1}']`)
  }

  for (const scheme of ["light", "dark"]) {
    await page.setScheme(scheme, "active")
    await checkPaintedLine(page, scheme)
    await checkEveryPlace(page, scheme)
  }
})
