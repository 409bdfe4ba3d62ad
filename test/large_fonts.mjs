#!/usr/bin/env node
// The boards can be read with a large font set in the browser.
import assert from "node:assert/strict"
import { describe, test } from "node:test"
import { isFullSweep, withTab } from "./support/browser.mjs"
import { choicesOutOfSight, flawsIn, textSizesIn } from "./support/reading.mjs"
import { leftAlone, won } from "./support/saves.mjs"

async function setUp(tab, font, width, height) {
  await tab.setFont(font)
  await tab.resize(width, height)
  assert.equal(await tab.run(() => getComputedStyle(document.documentElement).fontSize), `${font}px`)
}

const workshop = ".masthead, .about, .advice, figcaption, .board, .look-ahead"

async function expectReadable(tab, where, selector = workshop) {
  const flaws = await tab.run(flawsIn, selector)
  assert.ok(flaws.length === 0, `${where}: ${flaws.length} flaws, such as ${flaws.slice(0, 3).join("; ")}`)
}

test("family 271828's workshop and garden can be read in generation 5", () => withTab({}, async tab => {
  const names = ["Mabel", "Ratchet", "Pip", "Bolt", "Bean", "Factory"]
  const faults = ["+3%", "−2°", "+3%", "−4°", "+3%", "−8°", "+5%", "−14°", "+11%", "−22°"]
  const tooWorn = "Too worn for another part"
  for (const font of [20, 24]) {
    for (const [width, height] of [[1280, 800], [700, 900], [1024, 640], [1440, 900]]) {
      await tab.open(leftAlone(271828, 5))
      await setUp(tab, font, width, height)
      assert.deepEqual(await tab.texts(".bench .name-tag"), names)
      assert.deepEqual(await tab.texts(".faults span"), faults)
      assert.deepEqual(await tab.texts(".reason"), ["", tooWorn, tooWorn, tooWorn, "", ""])
      assert.deepEqual(await tab.texts(".part-legs .error"), ["−9%", "−13%", "−19%", "−27%", "−31%", "0%"])
      await expectReadable(tab, `the workshop at ${font} px, ${width} by ${height}`)

      await tab.click("Build Teasel")
      assert.deepEqual(await tab.texts(".bench .name-tag"), names)
      assert.deepEqual(await tab.texts(".chore-near .offer"), Array(5).fill("Too worn"))
      await expectReadable(tab, `the garden at ${font} px, ${width} by ${height}`)
    }
  }
}))

test("on a small laptop, scrolling brings each choice of a full bench into sight", () => withTab({}, async tab => {
  await tab.open(won(20))
  await setUp(tab, 24, 1024, 640)
  assert.deepEqual(await tab.texts(".bench .name-tag"), ["Clover", "Lentil", "Fennel", "Thistle", "Ohm", "Factory"])
  assert.equal((await tab.texts(".choice")).length, 30)
  await expectReadable(tab, "planning Quince")
  assert.deepEqual(await tab.run(choicesOutOfSight), [])
}))

test("at 16 px, that window has the verdicts, the summary, the limbs' choices and Build in sight", () => withTab({}, async tab => {
  await tab.open(won(20))
  await setUp(tab, 16, 1024, 640)
  const inSight = await tab.run(() => {
    const wanted = ".verdict, .summary, .part-legs .choice, .part-arm .choice, .go-on"
    return [...document.querySelectorAll(wanted)]
      .map(it => it.getBoundingClientRect())
      .filter(box => box.top >= 0 && box.bottom <= innerHeight && box.left >= 0 && box.right <= innerWidth)
      .length
  })
  assert.equal(inSight, 3 + 1 + 12 + 1)
}))

// Family 16871 has the three widest names on its bench, and family 271828 ends with stars and with
// errors that are trimmed. The won game has two-figure scores, and elders who can't reach.
const boards = {
  "the widest workshop": leftAlone(16871, 6),
  "the widest garden": leftAlone(16871, 6, { isBuilt: true }),
  "a workshop with stars": leftAlone(271828, 7),
  "a late workshop": won(47),
  "a late garden": won(47, { isBuilt: true }),
}

describe("with any font from 16 to 24 px, from 700 wide up, a player can read", { concurrency: 3 }, () => {
  for (const [board, save] of Object.entries(boards)) {
    test(board, () => withTab({}, async tab => {
      await tab.open(save)
      assert.equal((await tab.texts(".board .ancestor")).length, 6)
      for (let font = 16; font <= 24; font += isFullSweep ? 1 : 4) {
        await setUp(tab, font, 700, 800)
        for (const width of await tab.widthsToTry(700, 12 * font)) {
          await tab.resize(width, 800)
          await expectReadable(tab, `${font} px, ${width} wide`)
        }
      }
    }))
  }
})

test("in any one window, every word grows in step with the font", () => withTab({}, async tab => {
  for (const save of [won(47), won(47, { isBuilt: true })]) {
    await tab.open(save)
    for (const width of [700, 830, 1024, 1280, 1600]) {
      await setUp(tab, 16, width, 800)
      const usual = await tab.run(textSizesIn, "main")
      for (const font of [17, 20, 24]) {
        await setUp(tab, font, width, 800)
        assert.deepEqual(await tab.run(textSizesIn, "main"), usual, `${font} px, ${width} wide`)
      }
    }
  }
}))

test("with a large font, no other screen scrolls sideways", () => withTab({}, async tab => {
  for (const button of ["Album", "Register", "How to play", "Ohm's record"]) {
    await tab.open(won(20))
    await tab.click(button)
    for (const font of isFullSweep ? [20, 24] : [24]) {
      await setUp(tab, font, 700, 800)
      for (const width of await tab.widthsToTry(700, 12 * font)) {
        await tab.resize(width, 800)
        const tooWide = await tab.run(() => [...document.querySelectorAll("html, dialog, .flip-book, [role=tablist]")]
          .filter(it => it.scrollWidth > it.clientWidth)
          .map(it => `${it.localName}.${it.className}`))
        assert.deepEqual(tooWide, [], `${button} at ${font} px, ${width} wide: ${tooWide}`)
      }
    }
  }
}))
