#!/usr/bin/env node
// On a phone the small print can be zoomed, and that never puts the night's buttons out of reach.
import assert from "node:assert/strict"
import { withTab } from "./support/chromium.mjs"

const phone = { width: 390, height: 844, isPhone: true }
const playing = "main:not(:has(dialog)) .hud"

// The screens that lead to a night, and the button on each that does.
const screens = {
  title: { reach: async () => {}, button: ".title .primary" },
  pause: { reach: tab => tab.pause(), button: ".pause .primary" },
  morning: { reach: tab => tab.sleepUntilMorning(), button: ".morning .primary" },
}

// Moves two fingers that are side by side about a point, from one distance apart to another.
function pinch(tab, [x, y], from, to) {
  const fingers = gap => [[x - gap / 2, y], [x + gap / 2, y]]
  return tab.slide(fingers(from), fingers(to))
}

async function isAllInView(tab) {
  const boxes = await tab.boxes(".hud button, .gauges")
  return boxes.length == 4 && boxes.every(box => box.isInView)
}

// The first finger keeps moving while the second is down, which is all that a pinch is.
async function steerAndTapTheLumpButton(tab) {
  const button = await tab.middle(".lump")
  await tab.touch("touchStart", [[200, 500]])
  await tab.touch("touchStart", [[200, 500], button])
  for (const y of [470, 440, 410, 380]) await tab.touch("touchMove", [[200, y], button])
  await tab.touch("touchEnd", [null, button])
  await tab.waitFor(".lump[aria-label^='Leave more']")
  await tab.touch("touchEnd", [])
}

async function zoomEachScreenAndPlay(tab) {
  for (const [name, { reach, button }] of Object.entries(screens)) {
    await tab.open(phone)
    await reach(tab)
    const [x, y] = await tab.middle(button)
    await pinch(tab, [Math.min(Math.max(x, 120), 270), y - 40], 120, 230)
    assert(await tab.scale() > 1.4, `the ${name} can be zoomed`)

    await tab.tap(button)
    await tab.waitFor(playing)
    await tab.frames(3)
    await pinch(tab, [195, 300], 230, 120)
    assert(await isAllInView(tab), `after zooming the ${name}, one pinch back shows every button`)

    await steerAndTapTheLumpButton(tab)
    await pinch(tab, [195, 300], 120, 230)
    assert.equal(await tab.scale(), 1, `after the ${name}, two fingers in the night don't zoom`)
  }
}

// The same numbers at every run.
let seed = 1
const between = (low, high) => low + (high - low) * (seed = seed * 48271 % 2147483647) / 2147483647

// Whatever is zoomed, wherever and however far, pinching back anywhere in the night undoes it.
async function zoomAtRandomAndPinchBack(tab) {
  for (const [width, height] of [[320, 568], [844, 390], [768, 1024]]) {
    const anywhere = () => [between(140, width - 140), between(10, height - 10)]
    for (const [name, { reach, button }] of Object.entries(screens)) {
      await tab.open({ width, height, isPhone: true })
      await reach(tab)
      for (let count = between(0, 3); count > 0; count--) {
        await pinch(tab, anywhere(), 130, between(160, 270))
      }

      // A finger that landed on the kitchen has started the night already.
      if ((await tab.boxes(button)).length > 0) await tab.press(button, playing)
      const zoom = await tab.scale()
      for (const point of Array.from({ length: 4 }, anywhere)) {
        if (await tab.scale() > 1) await pinch(tab, point, 270, 130)
      }

      assert(await isAllInView(tab), `the ${name} at ${width} by ${height}, zoomed ${zoom} times`)
    }
  }
}

// In the night itself, a pinch only zooms if both fingers are on buttons.
async function zoomOnTheButtonsAndPinchBack(tab) {
  await tab.open(phone)
  await tab.press(".title .primary", ".hud")
  const [mute, lump] = [await tab.middle("[aria-label=Mute]"), await tab.middle(".lump")]
  await tab.slide([mute, lump], [[380, 5], [10, 840]])
  await pinch(tab, [195, 300], 230, 120)
  assert(await isAllInView(tab), "a zoom that began on the night's buttons")
}

await withTab(async tab => {
  await zoomAtRandomAndPinchBack(tab)
  await zoomOnTheButtonsAndPinchBack(tab)
  await zoomEachScreenAndPlay(tab)
})
