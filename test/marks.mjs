#!/usr/bin/env node
// A page test can read a class, but not what the style sheets make of it. This checks that the
// marks which the rules depend on can be seen, in both color schemes, and with forced colors.
import assert from "node:assert/strict"
import { withPage } from "./support/chromium.mjs"

// The first line's rhythm is "SeS|SwwS", so these have a clash, an extra syllable and a gap.
const draft = "Cold white stream [high / the / hidden / ] in the hills"

// The element's place on the page has to look different once `change` has been made to it.
async function expectDifference(page, selector, change, argument) {
  const box = await page.boxOf(selector)
  const before = await page.picture(box)
  await page.on(selector, element => {
    const [classes, style] = [element.className, element.style.cssText]
    window.undoChange = () => void Object.assign(element, { className: classes, style })
  })

  await page.on(selector, change, argument)
  const after = await page.picture(box)
  await page.on("body", () => window.undoChange())
  assert.ok(before === await page.picture(box), `${selector} changes by itself`)
  assert.ok(before !== after, `the mark on ${selector} can't be seen`)
}

function expectClassShows(page, selector, name) {
  return expectDifference(page, selector, (element, it) => element.classList.remove(it), name)
}

function expectShows(page, selector) {
  return expectDifference(page, selector, element => element.style.visibility = "hidden")
}

// How each match is underlined, with no repeats.
function underlines(page, selector) {
  return page.on(selector, (_, all) => {
    const styles = [...document.querySelectorAll(all)].map(element => getComputedStyle(element))
    return [...new Set(styles.map(style => `${style.textDecorationLine} ${style.textDecorationStyle}`))]
  }, selector)
}

async function checkGuesses(page) {
  for (const selector of [
    ".line [data-beat=strong] .guess",
    ".line [data-beat=weak] .guess",
    ".candidates .clash .guess",
    ".candidates .extra.guess",
    ".word .guess",
  ]) {
    await expectClassShows(page, selector, "guess")
  }

  assert.deepEqual(await underlines(page, ".guess, .guesses"), ["underline dotted"])
  assert.deepEqual(await underlines(page, ":is(.syllable, .sounded-out):not(.guess)"), ["none solid"])
}

async function checkFits(page) {
  await expectClassShows(page, ".candidates .clash", "clash")
  await expectClassShows(page, ".candidates .gap", "gap")
  await expectClassShows(page, ".candidates .extra", "extra")
  assert.equal(await page.on(".extra", extra => getComputedStyle(extra, "::before").content), '"+"')
  await expectClassShows(page, ".candidates .verdict.perfect", "perfect")
  for (const selector of [".line .pause", ".candidates .pause", ".complaint", ".line .guesses"]) {
    await expectShows(page, selector)
  }
}

async function checkPauses(page, row) {
  await page.type("#draft", "Cold ^ white stream, ^ high in the hills")
  await expectClassShows(page, `${row} .spare`, "spare")
  await expectShows(page, `${row} .spare-break`)
  await expectShows(page, `${row} .seam`)
  await page.type("#draft", "Cold as the stream in the hills")
  await expectClassShows(page, `${row} .awkward`, "awkward")
  await expectDifference(page, `${row} .awkward`, pause => pause.style.color = "transparent")
}

await withPage(process.env.SITE, async page => {
  await page.type("#draft", draft)
  await page.on("[aria-label='Correct “cold”']", button => button.click())
  await page.on(".word-editor .primary", button => button.click())
  await page.on(".word.confirmed", () => document.activeElement.blur())
  for (const theme of [["light"], ["dark"], ["light", "active"], ["dark", "active"]]) {
    await page.setScheme(...theme)
    await page.type("#draft", draft)
    await checkGuesses(page)
    await checkFits(page)
    for (const row of [".line", ".candidates"]) await checkPauses(page, row)
  }
})
