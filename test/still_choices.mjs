#!/usr/bin/env node
// At 16 px, choosing a maker moves no choice.
import assert from "node:assert/strict"
import { test } from "node:test"
import { withTab } from "./support/browser.mjs"
import { flawsIn } from "./support/reading.mjs"
import { won } from "./support/saves.mjs"

// Runs in the page. Where each choice is, and then the page's foot. If that moved, a window that's
// scrolled near to it would slide, or a scroll bar would come or go.
function places() {
  return [...document.querySelectorAll(".choice, .look-ahead")]
    .map(it => it.getBoundingClientRect())
    .map(box => [box.left, box.top + scrollY, box.right, box.bottom + scrollY].map(it => it.toFixed(1)).join(" "))
}

const windows = [
  ["with a scroll bar", {}, [[1010, 768], [1000, 700], [360, 740]]],
  ["on a phone", { isPhone: true }, [[320, 640], [344, 882], [360, 740]]],
]

for (const [where, settings, sizes] of windows) {
  test(`${where}, a reason comes and goes under Pulley, and no choice moves`, () => withTab(settings, async tab => {
    const reason = "[data-generation='2'] .reason"
    for (const [width, height] of sizes) {
      await tab.resize(width, height)
      await tab.open(won(5))
      assert.equal(await tab.run(() => innerWidth - document.documentElement.clientWidth > 0), !settings.isPhone)
      const before = await tab.run(places)

      await tab.click("Legs by Pulley")
      assert.deepEqual(await tab.texts(reason), ["Too worn for another part"])
      assert.deepEqual(await tab.run(flawsIn, reason), [])
      assert.deepEqual(await tab.run(places), before, `the choices moved at ${width} by ${height}`)

      await tab.click("Legs by Grommet")
      assert.deepEqual(await tab.texts(reason), [""])
      assert.deepEqual(await tab.run(places), before, `the choices moved back at ${width} by ${height}`)
    }
  }))
}
