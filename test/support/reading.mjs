// What would stop a player from reading part of the page. These functions run in the page.

// A line for each word, icon, dot or notch that's printed over another or spills out of a box that
// it belongs in, for each two boxes that overlap, and for a page that scrolls sideways.
export function flawsIn(selector) {
  // Chromium lays things out in fractions of a pixel.
  const slack = 0.5
  const overlap = (a, b) =>
    Math.min(a.right, b.right) - Math.max(a.left, b.left) > slack
    && Math.min(a.bottom, b.bottom) - Math.max(a.top, b.top) > slack
  const holds = (outer, inner) =>
    inner.left > outer.left - slack && inner.right < outer.right + slack
    && inner.top > outer.top - slack && inner.bottom < outer.bottom + slack
  const name = element => `${element.localName}.${element.classList[0] ?? ""}`

  // A line's rectangle has blank space above and below its letters, which the next line may share.
  function linesOf(text) {
    const range = new Range()
    range.selectNodeContents(text)
    const size = parseFloat(getComputedStyle(text.parentElement).fontSize)
    return [...range.getClientRects()].filter(line => line.width > 0).map(line => {
      const middle = line.top + line.height / 2
      return { left: line.left, right: line.right, top: middle - size * 0.4, bottom: middle + size * 0.5 }
    })
  }

  const flaws = new Set()
  const marks = []
  function visit(element, holders) {
    const style = getComputedStyle(element)
    if (style.display === "none" || style.opacity === "0") return

    const box = element.getBoundingClientRect()
    const mark = (label, rectangle) => {
      marks.push({ label, rectangle })

      // A star is meant to sit on its choice's corner.
      if (element.matches(".sparkle")) return
      for (const holder of holders) {
        if (!holds(holder.box, rectangle)) flaws.add(`${label} spills out of ${holder.label}`)
      }
    }

    if (element.localName === "svg" || !element.hasChildNodes()) return mark(name(element), box)

    // A button that looks like a link has no edge to spill over.
    if (style.display !== "inline" && !element.matches(".link")) {
      holders = [...holders, { label: name(element), box }]
    }

    for (const child of element.childNodes) {
      if (child instanceof Element) visit(child, holders)
      if (child instanceof Text && child.data.trim()) {
        for (const line of linesOf(child)) mark(`"${child.data}"`, line)
      }
    }
  }

  function compare(things) {
    for (const [at, a] of things.entries()) {
      for (const b of things.slice(0, at)) {
        if (overlap(a.rectangle, b.rectangle)) flaws.add(`${a.label} overlaps ${b.label}`)
      }
    }
  }

  const roots = [...document.querySelectorAll(selector)]
  for (const root of roots) visit(root, [])
  compare(marks)
  const boxes = roots.flatMap(root => [...root.querySelectorAll(".choice, .offer, .name-tag, .rest, .summary")])
  compare(boxes.map(it => ({ label: name(it), rectangle: it.getBoundingClientRect() })))

  const page = document.documentElement
  if (marks.length === 0) flaws.add(`there's nothing in ${selector}`)
  if (page.scrollWidth > page.clientWidth) flaws.add("the page scrolls sideways")
  return [...flaws]
}

// The labels of the choices that no scrolling down brings wholly into sight, with nothing over them.
export function choicesOutOfSight() {
  const isInSight = choice => {
    const { left, right, top, bottom } = choice.getBoundingClientRect()
    const [middle, center] = [(top + bottom) / 2, (left + right) / 2]
    const edges = [[center, top + 1], [center, bottom - 1], [left + 1, middle], [right - 1, middle]]
    return edges.every(([x, y]) => choice.contains(document.elementFromPoint(x, y)))
  }

  let unseen = [...document.querySelectorAll(".choice")]
  for (let y = 0; y < document.documentElement.scrollHeight; y += 20) {
    scrollTo(0, y)
    unseen = unseen.filter(choice => !isInSight(choice))
  }

  scrollTo(0, 0)
  return unseen.map(choice => choice.querySelector("input").ariaLabel)
}

// The size of each piece of text, as a multiple of the browser's font.
export function textSizesIn(selector) {
  const size = element => parseFloat(getComputedStyle(element).fontSize)
  return [...document.querySelectorAll(`:is(${selector}) *`)]
    .filter(element => [...element.childNodes].some(child => child instanceof Text && child.data))
    .map(element => `${element.textContent}: ${(size(element) / size(document.documentElement)).toFixed(4)}`)
}
