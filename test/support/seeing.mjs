// Reads the board from a picture of it, as a player does, and not from its classes or its labels.

// Runs in the page, which has to be wholly in the window.
async function readBoard(png) {
  const bitmap = await createImageBitmap(new Blob([Uint8Array.fromBase64(png)]))
  const pen = new OffscreenCanvas(bitmap.width, bitmap.height).getContext("2d")
  pen.drawImage(bitmap, 0, 0)
  const { data } = pen.getImageData(0, 0, bitmap.width, bitmap.height)
  const colorAt = (x, y) => {
    const at = 4 * (Math.floor(y) * bitmap.width + Math.floor(x))
    return [...data.slice(at, at + 3)]
  }

  // The web's usual measure of contrast. A mark needs 3, and words need 4.5.
  const linear = byte => byte <= 10 ? byte / 3295 : ((byte / 255 + 0.055) / 1.055) ** 2.4
  const light = ([r, g, b]) => 0.2126 * linear(r) + 0.7152 * linear(g) + 0.0722 * linear(b) + 0.05
  const contrast = (a, b) => Math.max(light(a) / light(b), light(b) / light(a))

  // Which of an element's pixels stand out from the ground, row by row.
  function ink(element, ground, least = 3) {
    const box = element.getBoundingClientRect()
    const span = (from, to) => Array.from({ length: Math.round(to) - Math.round(from) }, (_, at) => Math.round(from) + at)
    return span(box.top, box.bottom)
      .map(y => span(box.left, box.right).map(x => contrast(colorAt(x, y), ground) >= least))
  }

  const board = document.querySelector(".board").getBoundingClientRect()
  const paper = colorAt(board.left + 4, board.top + 30)

  function readDot(dot, ground) {
    const rows = ink(dot, ground)
    if (!rows.flat().includes(true)) return "?"
    return rows[rows.length >> 1][rows[0].length >> 1] ? "●" : "○"
  }

  // A notch is solid if it's worn, hollow if it's free, striped if it's to come, and struck through
  // if it's going.
  function readNotch(notch) {
    const rows = ink(notch, paper)
    if (!rows.flat().includes(true)) return "?"
    const inside = rows.slice(1, -1).map(row => row.slice(1, -1))
    if (!inside.flat().includes(false)) return "#"
    if (!inside.flat().includes(true)) return "."
    return inside.every(row => new Set(row).size === 1) ? "-" : "+"
  }

  function readChoice(choice) {
    const box = choice.getBoundingClientRect()
    const ground = colorAt(box.left + 4, box.top + 12)
    const words = [...choice.querySelectorAll(".error, .score")]
    const [middle, center] = [box.top + box.height / 2, box.left + box.width / 2]
    const around = [[center, box.top - 2], [center, box.bottom + 2], [box.left - 2, middle], [box.right + 2, middle]]
    return {
      dots: [...choice.querySelectorAll(".dots i")].map(dot => readDot(dot, ground)).join(""),
      standsOut: contrast(ground, paper) >= 3,
      isRinged: around.every(([x, y]) => contrast(colorAt(x, y), paper) >= 3),
      isLegible: words.every(it => ink(it, ground, 4.5).flat().includes(true)),
    }
  }

  const each = (selector, read) => Object.fromEntries([...document.querySelectorAll(selector)].map(read))
  return {
    choices: each(".choice", it => [it.querySelector("input").ariaLabel, readChoice(it)]),
    meters: each(".wear", it => [
      it.parentElement.querySelector(".name-tag").innerText,
      [...it.children].map(readNotch).join(""),
    ]),
    paints: each(".board .name-tag", it => {
      const box = it.getBoundingClientRect()
      return [it.innerText, colorAt(box.left + box.width / 2, box.top + 1)]
    }),
  }
}

export async function see(tab) {
  await tab.run(() => Promise.allSettled(document.getAnimations().map(it => it.finished)))
  const { data } = await tab.send("Page.captureScreenshot", { optimizeForSpeed: true })
  return tab.run(readBoard, data)
}
