#!/usr/bin/env node
// At 16 px, choosing a maker moves no choice. site/src/still_choices.tests tries every choice and a
// rest, in five windows. This adds the widths in between, a scroll bar and a phone.
import assert from "node:assert/strict"
import { describe, test } from "node:test"
import { isFullSweep, withTab } from "./support/browser.mjs"
import { flawsIn } from "./support/reading.mjs"
import { leftAlone, won } from "./support/saves.mjs"

// Runs in the page. Where each choice is, and then the page's foot. If that moved, a window that's
// scrolled near to it would slide, or a scroll bar would come or go.
function places() {
  return [...document.querySelectorAll(".choice, .look-ahead")]
    .map(it => it.getBoundingClientRect())
    .flatMap(box => [box.left, box.top + scrollY, box.right, box.bottom + scrollY])
}

// Chromium's layout rounds to a 64th of a pixel, now one way and now the other.
const areSame = (before, after) => before.every((place, at) => Math.abs(after[at] - place) < 0.1)

const windows = [
  ["with a scroll bar", {}, [[1010, 768], [1000, 700], [360, 740]]],
  ["on a phone", { isPhone: true }, [[320, 640], [344, 882], [360, 740]]],
]

for (const [where, settings, sizes] of windows) {
  test(`${where}, a reason comes and goes under Pulley, and no choice moves`, () => withTab(settings, async tab => {
    const reason = "[data-generation='2'] .reason"
    for (const [width, height] of sizes) {
      await tab.resize(width, height)
      await tab.open(won(5))
      assert.equal(await tab.run(() => innerWidth - document.documentElement.clientWidth > 0), !settings.isPhone)
      const before = await tab.run(places)

      await tab.click("Legs by Pulley")
      assert.deepEqual(await tab.texts(reason), ["Too worn for another part"])
      assert.deepEqual(await tab.run(flawsIn, reason), [])
      assert.ok(areSame(before, await tab.run(places)), `the choices moved at ${width} by ${height}`)

      await tab.click("Legs by Grommet")
      assert.deepEqual(await tab.texts(reason), [""])
      assert.ok(areSame(before, await tab.run(places)), `the choices moved back at ${width} by ${height}`)
    }
  }))
}

// Runs in the page. Tries each choice in turn, and gives the label of one for each different set of
// things that the page then says, leaving figures aside.
async function tellingChoices() {
  const press = async input => {
    input.click()
    await new Promise(requestAnimationFrame)
  }

  const found = new Map()
  for (const input of document.querySelectorAll(".choice input:enabled")) {
    const usual = input.closest(".part").querySelector(":checked")
    await press(input)
    const hasReason = [...document.querySelectorAll(".reason")].some(it => it.innerText)
    const summary = document.querySelector(".summary p").innerText.replace(/\d+/g, "")
    const counts = [".prospect", ".missed"].map(it => document.querySelectorAll(it).length)
    found.set(`${hasReason} ${summary} ${counts}`, [input.ariaLabel, usual.ariaLabel])
    await press(usual)
  }

  return [...found.values()]
}

// Between them these have a reason that comes and goes, short and long summaries, misses of three
// figures, and robots who may never be born.
const workshops = {
  "generation 5": won(5),
  "generation 48": won(48),
  "a family that's failing": leftAlone(16871, 6),
}

describe("at any width from 320 up, no choice moves", { concurrency: 3 }, () => {
  for (const [where, settings] of windows) {
    for (const [workshop, save] of Object.entries(workshops)) {
      test(`${where}, in ${workshop}`, () => withTab(settings, async tab => {
        await tab.open(save)

        // Words wrap most often on a phone.
        const phones = Array.from({ length: 16 }, (_, at) => 320 + 4 * at)
        const widths = [...phones, ...await tab.widthsToTry(384, isFullSweep ? 14 : 140)]
        const measure = async () => {
          const found = []
          for (const width of widths) {
            await tab.resize(width, 740)
            found.push(await tab.run(places))
          }

          return found
        }

        const choices = await tab.run(tellingChoices)
        const before = await measure()
        assert.ok(choices.length > 1)
        for (const [choice, usual] of choices) {
          await tab.click(choice)
          const after = await measure()
          const moved = widths.filter((_, at) => !areSame(before[at], after[at]))
          assert.ok(moved.length === 0, `${choice} moves the choices at ${moved}`)
          await tab.click(usual)
        }
      }))
    }
  }
})
