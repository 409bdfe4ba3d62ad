#!/usr/bin/env node
// The boards can be read with a large font set in the browser.
import assert from "node:assert/strict"
import { test } from "node:test"
import { withTab } from "./support/browser.mjs"
import { choicesOutOfSight, flawsIn } from "./support/reading.mjs"
import { leftAlone, won } from "./support/saves.mjs"

async function setUp(tab, font, width, height) {
  await tab.setFont(font)
  await tab.resize(width, height)
  assert.equal(await tab.run(() => getComputedStyle(document.documentElement).fontSize), `${font}px`)
}

async function expectReadable(tab, where) {
  const flaws = await tab.run(flawsIn, ".board")
  assert.ok(flaws.length === 0, `${where}: ${flaws.length} flaws, such as ${flaws.slice(0, 3).join("; ")}`)
}

test("family 271828's workshop and garden can be read in generation 5", () => withTab({}, async tab => {
  const names = ["Mabel", "Ratchet", "Pip", "Bolt", "Bean", "Factory"]
  const faults = ["+3%", "−2°", "+3%", "−4°", "+3%", "−8°", "+5%", "−14°", "+11%", "−22°"]
  const tooWorn = "Too worn for another part"
  for (const font of [20, 24]) {
    for (const [width, height] of [[1280, 800], [700, 900], [1024, 640], [1440, 900]]) {
      await tab.open(leftAlone(271828, 8))
      await setUp(tab, font, width, height)
      assert.deepEqual(await tab.texts(".bench .name-tag"), names)
      assert.deepEqual(await tab.texts(".faults span"), faults)
      assert.deepEqual(await tab.texts(".reason"), ["", tooWorn, tooWorn, tooWorn, "", ""])
      assert.deepEqual(await tab.texts(".part-legs .error"), ["−9%", "−13%", "−19%", "−27%", "−31%", "0%"])
      await expectReadable(tab, `the workshop at ${font} px, ${width} by ${height}`)

      await tab.click("Build Teasel")
      assert.deepEqual(await tab.texts(".bench .name-tag"), names)
      assert.deepEqual(await tab.texts(".chore-near .offer"), Array(5).fill("Too worn"))
      await expectReadable(tab, `the garden at ${font} px, ${width} by ${height}`)
    }
  }
}))

test("on a small laptop, scrolling brings each choice of a full bench into sight", () => withTab({}, async tab => {
  await tab.open(won(20))
  await setUp(tab, 24, 1024, 640)
  assert.deepEqual(await tab.texts(".bench .name-tag"), ["Clover", "Lentil", "Fennel", "Thistle", "Ohm", "Factory"])
  assert.equal((await tab.texts(".choice")).length, 30)
  await expectReadable(tab, "planning Quince")
  assert.deepEqual(await tab.run(choicesOutOfSight), [])
}))

test("at 16 px, that window has the verdicts, the summary, the limbs' choices and Build in sight", () => withTab({}, async tab => {
  await tab.open(won(20))
  await setUp(tab, 16, 1024, 640)
  const inSight = await tab.run(() => {
    const wanted = ".verdict, .summary, .part-legs .choice, .part-arm .choice, .go-on"
    return [...document.querySelectorAll(wanted)]
      .map(it => it.getBoundingClientRect())
      .filter(box => box.top >= 0 && box.bottom <= innerHeight && box.left >= 0 && box.right <= innerWidth)
      .length
  })
  assert.equal(inSight, 3 + 1 + 12 + 1)
}))
