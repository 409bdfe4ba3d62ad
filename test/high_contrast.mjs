#!/usr/bin/env node
// With forced colors, the board tells a player the same things as it does without them.
import assert from "node:assert/strict"
import { test } from "node:test"
import { isFullSweep, withTab } from "./support/browser.mjs"
import { leftAlone, won } from "./support/saves.mjs"
import { see } from "./support/seeing.mjs"

const parts = ["Legs", "Work arm", "Ruler arm", "Eye", "Body"]

const labelsWhere = (board, is) => Object.keys(board.choices).filter(label => board.choices[label][is])

const dotsFor = (board, part) =>
  Object.keys(board.choices).filter(label => label.startsWith(part)).map(label => board.choices[label].dots)

for (const forcedColors of ["light", "dark"]) {
  test(`in a ${forcedColors} theme, generation 1 shows its dots, its wear and who's chosen`, () => withTab({ forcedColors }, async tab => {
    await tab.open(null, "/?family=271828")
    const board = await see(tab)
    assert.deepEqual([...dotsFor(board, "Legs"), ...dotsFor(board, "Work arm")], Array(4).fill("●●●"))
    assert.deepEqual(board.meters, { Mabel: "##+++++." })
    assert.deepEqual(labelsWhere(board, "standsOut"), parts.map(part => `${part} by Mabel`))

    await tab.click("Eye by the factory")
    const changed = await see(tab)
    assert.deepEqual(changed.meters, { Mabel: "##++++.." })
    assert.deepEqual(
      labelsWhere(changed, "standsOut"),
      ["Legs by Mabel", "Work arm by Mabel", "Ruler arm by Mabel", "Eye by the factory", "Body by Mabel"],
    )
  }))

  test(`in a ${forcedColors} theme, generation 5 shows its misses, and what a rest takes away`, () => withTab({ forcedColors }, async tab => {
    await tab.open(leftAlone(271828, 5))
    const board = await see(tab)
    assert.deepEqual(dotsFor(board, "Legs"), Array(6).fill("●○●"))
    assert.deepEqual(dotsFor(board, "Work arm"), ["○●●", "○●●", "○●●", "○●●", "●○●", "○●●"])
    const meters = { Mabel: "#######.", Ratchet: "########", Pip: "########", Bolt: "########", Bean: "###+++++" }
    assert.deepEqual(board.meters, meters)

    await tab.click("Rest Ratchet")
    assert.deepEqual((await see(tab)).meters, { ...meters, Ratchet: "--------" })
  }))
}

// Runs in the page. What the board means to say, which planner.tests checks against the rules.
function meaning() {
  const each = (selector, read) => Object.fromEntries([...document.querySelectorAll(selector)].map(read))
  return {
    choices: each(".choice input", input => [input.ariaLabel, {
      dots: [...input.parentElement.querySelectorAll(".dots i")].map(dot => dot.matches(".reached") ? "●" : "○").join(""),
      standsOut: input.checked,
      isRinged: input === document.activeElement,
      isLegible: true,
    }]),
    meters: each(".wear", meter => {
      const [now, most, after = now] = meter.ariaLabel.match(/\d+/g).map(Number)
      const notches = "#".repeat(Math.min(now, after)) + (after > now ? "+" : "-").repeat(Math.abs(after - now))
      return [meter.parentElement.querySelector(".name-tag").innerText, notches.padEnd(most, ".")]
    }),
  }
}

// Runs in the page. Makes some choice or rest, and puts the keyboard's focus on that or another.
async function changePlan(step) {
  const pick = (selector, number) => {
    const found = document.querySelectorAll(selector)
    return found[number % found.length]
  }

  pick(step % 3 === 0 ? ".rest" : ".choice input:enabled", step * 7)?.click()
  await new Promise(requestAnimationFrame)
  pick(step % 2 === 0 ? ".choice :checked" : ".choice input:enabled", step * 5)?.focus({ focusVisible: true })
}

const saves = [leftAlone(271828, 2), leftAlone(271828, 7), won(20), won(47), won(47, { isBuilt: true })]

for (const forcedColors of ["light", "dark"]) {
  test(`in a ${forcedColors} theme, every dot, notch, choice and focus looks like what it means`, () => withTab({ forcedColors }, async tab => {
    let step = 0
    for (const [font, width, height] of [[16, 1280, 1100], [16, 360, 1500], [24, 1024, 2300]]) {
      await tab.setFont(font)
      await tab.resize(width, height)
      for (const save of saves) {
        await tab.open(save)
        for (let plan = 0; plan < (isFullSweep ? 3 : 1); plan++) {
          await tab.run(changePlan, step++)
          const { choices, meters } = await see(tab)
          assert.deepEqual({ choices, meters }, await tab.run(meaning))
        }
      }
    }
  }))

  test(`in a ${forcedColors} theme, a name tag keeps the color of the parts that its robot makes`, async () => {
    const paints = []
    for (const settings of [{}, { forcedColors }]) {
      await withTab(settings, async tab => {
        await tab.open(won(20))
        paints.push((await see(tab)).paints)
      })
    }

    assert.equal(new Set(Object.values(paints[0]).map(String)).size, 6)
    assert.deepEqual(paints[1], paints[0])
  })
}
