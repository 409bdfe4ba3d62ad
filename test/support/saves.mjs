// Saved games, cut off after some moves. A generation without help takes two moves.
import fs from "node:fs"

const wonGame = JSON.parse(fs.readFileSync(new URL("../../site/src/golden/won_game.json", import.meta.url)))

export function leftAlone(seed, moves) {
  const move = (_, at) => {
    const parent = { robot: at / 2 }
    const makers = { legs: parent, arm: parent, ruler: parent, eye: parent, body: parent }
    return at % 2 === 0 ? { build: { makers } } : "finish"
  }

  return JSON.stringify({ seed, moves: Array.from({ length: moves }, move) })
}

// The won game, in a generation's workshop, or just after that generation's child was built.
export function won(generation, { isBuilt = false } = {}) {
  const builds = wonGame.moves.flatMap((move, at) => move.build ? [at] : [])
  const moves = wonGame.moves.slice(0, builds[generation - 1] + (isBuilt ? 1 : 0))
  return JSON.stringify({ ...wonGame, moves })
}
