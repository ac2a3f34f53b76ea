#!/usr/bin/env node
// In a low window or with a large font, all of the morning can be scrolled to, and read. So can the
// title and the pause.
import assert from "node:assert/strict"
import { withTab } from "./support/chromium.mjs"

// Runs in the page. It finds each line of text and each button or picture in a panel, and then
// each call of `look` crosses off those that are wholly in view and uncovered. A line of the
// verdict only counts while at least three of them show.
function startReading(panel) {
  const root = document.querySelector(panel)
  const parts = [...root.querySelectorAll("button, canvas")]
    .map(element => ({ element, name: element.textContent || "the loaf", box: () => element.getBoundingClientRect() }))
  const texts = document.createTreeWalker(root, NodeFilter.SHOW_TEXT)
  while (texts.nextNode()) {
    const [text, element, range] = [texts.currentNode, texts.currentNode.parentElement, new Range()]
    if (element.closest(".sr-only") || !text.data.trim()) continue
    range.selectNode(text)
    for (const line of [...range.getClientRects()].keys()) {
      parts.push({ element, name: text.data, box: () => range.getClientRects()[line] })
    }
  }

  function isInView({ element, box }) {
    const { left, top, right, bottom } = box()
    const frames = [new DOMRect(0, 0, innerWidth, innerHeight)]
    for (let it = element.parentElement; it != document.body; it = it.parentElement) {
      if (getComputedStyle(it).overflow != "visible") frames.push(it.getBoundingClientRect())
    }

    return frames.every(it => left > it.left - 1 && top > it.top - 1 && right < it.right + 1 && bottom < it.bottom + 1)
      && element.contains(document.elementFromPoint((left + right) / 2, (top + bottom) / 2))
  }

  const isVerdict = part => part.element.closest(".verdict")
  const unseen = new Set(parts)
  window.look = () => {
    const shown = parts.filter(isInView)
    let lines = 0, reached = -Infinity
    for (const box of shown.filter(isVerdict).map(it => it.box()).sort((a, b) => a.top - b.top)) {
      if ((box.top + box.bottom) / 2 > reached) [lines, reached] = [lines + 1, box.bottom]
    }

    for (const part of shown) if (lines >= 3 || !isVerdict(part)) unseen.delete(part)
    return [...unseen].map(part => part.name)
  }

  // This moves only what a player could, and only up and down, to put each part in its middle.
  window.lookAtEach = () => {
    const middle = box => (box.top + box.bottom) / 2
    for (const part of unseen) {
      for (let it = part.element; it != document.body; it = it.parentElement) {
        if (getComputedStyle(it).overflowY != "auto") continue
        it.scrollTop += middle(part.box()) - middle(it.getBoundingClientRect())
      }

      look()
    }

    return look()
  }
}

// Scrolls up to the top and then down, until it has all been seen. Returns whatever hasn't.
async function read(tab, scroll) {
  await tab.run(startReading, ".morning")
  for (const step of [-100, ...Array(40).fill(50)]) {
    if ((await tab.run(() => look())).length == 0) break
    await scroll(step)
  }

  return tab.run(() => look())
}

async function readThursdaysMorning(tab, screen) {
  await tab.open({ ...screen, laterNights: 3 })
  await tab.sleepUntilMorning()
  const [x, y] = [screen.width * 0.3, screen.height * 0.6]
  const swipe = step => tab.slide([[x, y]], [[x, y - step]], 2)
  const wheel = async deltaY => {
    await tab.send("Input.dispatchMouseEvent", { type: "mouseWheel", x, y, deltaX: 0, deltaY })
    await tab.frames(3)
  }

  const scroll = screen.isPhone ? swipe : wheel
  assert.deepEqual(await read(tab, scroll), [], `out of reach at ${JSON.stringify(screen)}`)

  const button = ".morning .primary"
  for (let tries = 0; tries < 20 && !(await tab.boxes(button))[0].isInView; tries++) await scroll(100)
  await (screen.isPhone ? tab.tap(button) : tab.click(button))
  await tab.waitFor(".hud")
}

// These lie on both sides of the sizes at which the style sheet changes the layout.
const widths = [320, 390, 568, 667, 740, 844, 1100, 1400]
const heights = [250, 280, 320, 360, 420, 520, 568, 640, 700, 844]

async function readAtEverySize(tab, panel, reach) {
  const unread = []
  for (const isPhone of [false, true]) {
    await tab.open({ width: 800, height: 600, isPhone, laterNights: 3 })
    await reach()
    for (const font of [16, 20, 24]) for (const width of widths) for (const height of heights) {
      await tab.resize({ width, height, font, isPhone })
      await tab.run(startReading, panel)
      const [missed] = await tab.run(() => lookAtEach())
      if (missed) unread.push(`${width} by ${height} at ${font} px: ${missed}`)
    }
  }

  assert(unread.length == 0, `${panel} is out of reach at ${unread.length} sizes:\n${unread.join("\n")}`)
}

await withTab(async tab => {
  await readAtEverySize(tab, ".morning", () => tab.sleepUntilMorning())
  await readAtEverySize(tab, ".title", () => {})
  await readAtEverySize(tab, ".pause", () => tab.pause())
  for (const [width, height, font] of [[740, 250, 16], [740, 280, 20], [844, 340, 24], [360, 640, 24]]) {
    for (const isPhone of [false, true]) await readThursdaysMorning(tab, { width, height, font, isPhone })
  }
})
