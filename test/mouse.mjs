#!/usr/bin/env node
// Works the mouse's buttons and its wheel. A page test can only drag with the left button, and its
// wheel ignores Shift.
import assert from "node:assert/strict"
import { eventually, withPage } from "./chromium.mjs"

async function drag(tab, button) {
  await tab.mouse("mousePressed", -200, 100, button)
  await tab.mouse("mouseMoved", 200, 100, button)
  await tab.mouse("mouseReleased", 200, 100, button)
}

const inks = tab =>
  tab.run(() => JSON.parse(localStorage["twisted-loop"]).strokes.map(stroke => stroke.pen.color))

async function turnWheel(tab, deltaX, deltaY, holdsShift = false) {
  const box = await tab.box("#strip")
  await tab.send("Input.dispatchMouseEvent", {
    type: "mouseWheel", x: box.x + box.width / 2, y: box.y + box.height / 2,
    deltaX, deltaY, modifiers: holdsShift ? 8 : 0,
  })
}

// How far the strip has been slid along the paper, and how far the page has been scrolled.
const expectPlace = (tab, position, scrolled) => eventually(async () => {
  const found = await tab.run(() => {
    return [document.querySelector("[aria-label='Position along the paper']").value, scrollY]
  })
  assert.deepEqual(found, [`${position}`, scrolled])
})

await withPage([], async tab => {
  console.log("Only the left button draws")
  await tab.click("New paper")
  for (const button of ["right", "middle"]) {
    await drag(tab, button)
    assert.deepEqual(await inks(tab), [], button)
  }

  for (const label of ["Eraser", "Red"]) await tab.click(label)
  await drag(tab, "left")
  await eventually(async () => assert.deepEqual(await inks(tab), ["red"]))

  console.log("A sideways wheel slides the paper, and so does an upright one if Shift is held")
  await expectPlace(tab, 1920, 0)
  await turnWheel(tab, 216, 0)
  await expectPlace(tab, 2480, 0)
  await turnWheel(tab, 0, -216, true)
  await expectPlace(tab, 1920, 0)

  console.log("Otherwise an upright wheel scrolls the page")
  await turnWheel(tab, 0, 100)
  await expectPlace(tab, 1920, 100)
})
