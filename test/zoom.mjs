#!/usr/bin/env node
// On a phone the small print can be zoomed, and that never puts the night's buttons out of reach.
import assert from "node:assert/strict"
import { withTab } from "./support/chromium.mjs"

const phone = { width: 390, height: 844, isPhone: true }

// The screens that lead to a night, and the button on each that does.
const screens = {
  title: { reach: async () => {}, button: ".title .primary" },
  pause: { reach: tab => tab.pause(), button: ".pause .primary" },
  morning: { reach: tab => tab.sleepUntilMorning(), button: ".morning .primary" },
}

// Moves two fingers that are side by side about a point, from one distance apart to another.
function pinch(tab, [x, y], from, to) {
  const fingers = gap => [[x - gap / 2, y], [x + gap / 2, y]]
  return tab.slide(fingers(from), fingers(to))
}

async function isAllInView(tab) {
  const boxes = await tab.boxes(".hud button, .gauges")
  return boxes.length == 4 && boxes.every(box => box.isInView)
}

// The first finger keeps moving while the second is down, which is all that a pinch is.
async function steerAndTapTheLumpButton(tab) {
  const button = await tab.middle(".lump")
  await tab.touch("touchStart", [[200, 500]])
  await tab.touch("touchStart", [[200, 500], button])
  for (const y of [470, 440, 410, 380]) await tab.touch("touchMove", [[200, y], button])
  await tab.touch("touchEnd", [null, button])
  await tab.waitFor(".lump[aria-label^='Leave more']")
  await tab.touch("touchEnd", [])
}

await withTab(async tab => {
  for (const [name, { reach, button }] of Object.entries(screens)) {
    await tab.open(phone)
    await reach(tab)
    const [x, y] = await tab.middle(button)
    await pinch(tab, [Math.min(Math.max(x, 120), 270), y - 40], 120, 230)
    assert(await tab.scale() > 1.4, `the ${name} can be zoomed`)

    await tab.tap(button)
    await tab.waitFor("main:not(:has(dialog)) .hud")
    await tab.frames(3)
    await pinch(tab, [195, 300], 230, 120)
    assert(await isAllInView(tab), `after zooming the ${name}, one pinch back shows every button`)

    await steerAndTapTheLumpButton(tab)
    await pinch(tab, [195, 300], 120, 230)
    assert.equal(await tab.scale(), 1, `after the ${name}, two fingers in the night don't zoom`)
  }
})
