#!/usr/bin/env node
// With forced colors, the board tells a player the same things as it does without them.
import assert from "node:assert/strict"
import { test } from "node:test"
import { withTab } from "./support/browser.mjs"
import { leftAlone } from "./support/saves.mjs"
import { see } from "./support/seeing.mjs"

const parts = ["Legs", "Work arm", "Ruler arm", "Eye", "Body"]

const labelsWhere = (board, is) => Object.keys(board.choices).filter(label => board.choices[label][is])

const dotsFor = (board, part) =>
  Object.keys(board.choices).filter(label => label.startsWith(part)).map(label => board.choices[label].dots)

for (const forcedColors of ["light", "dark"]) {
  test(`in a ${forcedColors} theme, generation 1 shows its dots, its wear and who's chosen`, () => withTab({ forcedColors }, async tab => {
    await tab.open(null, "/?family=271828")
    const board = await see(tab)
    assert.deepEqual([...dotsFor(board, "Legs"), ...dotsFor(board, "Work arm")], Array(4).fill("●●●"))
    assert.deepEqual(board.meters, { Mabel: "##+++++." })
    assert.deepEqual(labelsWhere(board, "standsOut"), parts.map(part => `${part} by Mabel`))

    await tab.click("Eye by the factory")
    const changed = await see(tab)
    assert.deepEqual(changed.meters, { Mabel: "##++++.." })
    assert.deepEqual(
      labelsWhere(changed, "standsOut"),
      ["Legs by Mabel", "Work arm by Mabel", "Ruler arm by Mabel", "Eye by the factory", "Body by Mabel"],
    )
  }))

  test(`in a ${forcedColors} theme, generation 5 shows its misses, and what a rest takes away`, () => withTab({ forcedColors }, async tab => {
    await tab.open(leftAlone(271828, 8))
    const board = await see(tab)
    assert.deepEqual(dotsFor(board, "Legs"), Array(6).fill("●○●"))
    assert.deepEqual(dotsFor(board, "Work arm"), ["○●●", "○●●", "○●●", "○●●", "●○●", "○●●"])
    const meters = { Mabel: "#######.", Ratchet: "########", Pip: "########", Bolt: "########", Bean: "###+++++" }
    assert.deepEqual(board.meters, meters)

    await tab.click("Rest Ratchet")
    assert.deepEqual((await see(tab)).meters, { ...meters, Ratchet: "--------" })
  }))
}
