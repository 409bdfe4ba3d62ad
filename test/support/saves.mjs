// Saved games. Each is in a generation's workshop, or with `isBuilt`, just after that generation's
// child was built.
import fs from "node:fs"

const wonGame = JSON.parse(fs.readFileSync(new URL("../../site/src/golden/won_game.json", import.meta.url)))

function cutOff({ seed, moves }, generation, { isBuilt = false } = {}) {
  const builds = moves.flatMap((move, at) => move.build ? [at] : [])
  return JSON.stringify({ seed, moves: moves.slice(0, builds[generation - 1] + (isBuilt ? 1 : 0)) })
}

// A family in which each parent builds every part.
export function leftAlone(seed, generation, options) {
  const movesBy = (_, robot) => {
    const parent = { robot }
    const makers = { legs: parent, arm: parent, ruler: parent, eye: parent, body: parent }
    return [{ build: { makers } }, "finish"]
  }

  return cutOff({ seed, moves: Array.from({ length: generation }, movesBy).flat() }, generation, options)
}

export function won(generation, options) {
  return cutOff(wonGame, generation, options)
}
