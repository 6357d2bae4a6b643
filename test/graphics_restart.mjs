#!/usr/bin/env node
// Crashes Chromium's GPU process, which wipes every canvas, and reads the pictures back.
import assert from "node:assert/strict"
import { createHash } from "node:crypto"
import { eventually, withPage } from "./chromium.mjs"

const softwareGpu = [
  "--enable-gpu", "--use-gl=angle", "--use-angle=swiftshader", "--enable-unsafe-swiftshader",
  "--ignore-gpu-blocklist", "--enable-gpu-rasterization",
]

const digest = bytes => createHash("sha256").update(bytes).digest("hex").slice(0, 12)

// Every canvas on the page, by name, once none is blank and they've stopped changing.
function pictures(tab) {
  const read = async () => {
    const all = await tab.run(async () => {
      for (let i = 0; i < 3; i++) await new Promise(requestAnimationFrame)
      return [...document.querySelectorAll("canvas")].map(canvas => {
        const blank = canvas.cloneNode().toDataURL()
        if (canvas.toDataURL() === blank) throw new Error(`${canvas.outerHTML} is blank`)
        return [canvas.id || canvas.ariaLabel, canvas.toDataURL()]
      })
    })
    return Object.fromEntries(all.map(([name, picture]) => [name, digest(picture)]))
  }

  return eventually(async () => {
    const first = await read()
    assert.deepEqual(await read(), first)
    return first
  })
}

const expectPictures = (tab, right) =>
  eventually(async () => assert.deepEqual(await pictures(tab), right))

async function printed(tab) {
  await tab.click("Strip to print")
  return digest(await tab.download())
}

async function restartGraphics(tab) {
  await tab.run(() => {
    const strip = document.querySelector("#strip")
    window.restored = new Promise(done => strip.addEventListener("contextrestored", () => done()))
  })
  await tab.send("Browser.crashGpuProcess")
  await tab.run(() => window.restored)
}

async function cutTheSea(tab) {
  for (const label of ["Scissors", "Cut at a third", "Pen"]) await tab.click(label)
}

// A line ends at the strip's middle, so that the model is left turned as a reload turns it.
async function drawBelowTheBoats(tab) {
  await tab.mouse("mousePressed", -300, 146)
  await tab.mouse("mouseMoved", 0, 146)
  await tab.mouse("mouseReleased", 0, 146)
}

console.log("The sea comes back, and a new line shows where a reload shows it")
await withPage(softwareGpu, async tab => {
  const uncut = await pictures(tab)
  await cutTheSea(tab)
  const [sea, printedSea] = [await pictures(tab), await printed(tab)]
  assert.equal(Object.keys(sea).length, 8)
  await restartGraphics(tab)
  await expectPictures(tab, sea)
  assert.equal(await printed(tab), printedSea)

  await drawBelowTheBoats(tab)
  const [drawnOn, printedLine] = [await pictures(tab), await printed(tab)]
  assert.notEqual(drawnOn["Pink loop: One side"], sea["Pink loop: One side"])
  assert.equal(drawnOn["Blue loop: Its only side"], sea["Blue loop: Its only side"])
  assert.notEqual(printedLine, printedSea)
  for (const [label, right] of [["Undo", sea], ["Undo", uncut], ["Redo", sea], ["Redo", drawnOn]]) {
    await tab.click(label)
    await expectPictures(tab, right)
  }

  await tab.reload()
  await expectPictures(tab, drawnOn)
  assert.equal(await printed(tab), printedLine)
})
