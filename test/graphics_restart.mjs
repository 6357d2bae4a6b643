#!/usr/bin/env node
// Crashes Chromium's GPU process, which wipes every canvas, and reads the pictures back.
import assert from "node:assert/strict"
import { isDeepStrictEqual } from "node:util"
import { eventually, withPage } from "./chromium.mjs"

const softwareGpu = [
  "--enable-gpu", "--use-gl=angle", "--use-angle=swiftshader", "--enable-unsafe-swiftshader",
  "--ignore-gpu-blocklist", "--enable-gpu-rasterization",
]

// Every canvas on the page, by name, once none is blank and they've stopped changing.
function pictures(tab) {
  const read = () => tab.run(async () => {
    for (let i = 0; i < 3; i++) await new Promise(requestAnimationFrame)
    return Object.fromEntries([...document.querySelectorAll("canvas")].map(canvas => {
      const picture = canvas.toDataURL()
      if (picture === canvas.cloneNode().toDataURL()) throw Error(`${canvas.outerHTML} is blank`)
      return [canvas.id || canvas.ariaLabel, picture]
    }))
  })

  return eventually(async () => {
    const first = await read()
    assert.ok(isDeepStrictEqual(await read(), first), "the pictures keep changing")
    return first
  })
}

// On a canvas that it has given back, Chromium rounds the soft edges of ink differently, by up to 3
// of 255 on the small map.
async function isSame(tab, one, other) {
  if (one === other) return true
  const [first, second] = [await tab.pixels(one), await tab.pixels(other)]
  return first.length === second.length && first.every((it, i) => Math.abs(it - second[i]) <= 3)
}

function expectPictures(tab, right, names = Object.keys(right)) {
  return eventually(async () => {
    const shown = await pictures(tab)
    assert.deepEqual(Object.keys(shown), Object.keys(right))
    for (const name of names) assert.ok(await isSame(tab, shown[name], right[name]), name)
  })
}

async function printed(tab) {
  await tab.click("Strip to print")
  return tab.download()
}

async function restartGraphics(tab) {
  await tab.run(() => {
    const strip = document.querySelector("#strip")
    window.restored = new Promise(done => strip.addEventListener("contextrestored", () => done()))
  })
  await tab.send("Browser.crashGpuProcess")
  await tab.run(() => window.restored)
}

async function cutTheSea(tab) {
  for (const label of ["Scissors", "Cut at a third", "Pen"]) await tab.click(label)
}

// The line ends at the strip's middle, so that it leaves the model turned as it was.
async function drawBelowTheBoats(tab, halfway = () => {}) {
  await tab.mouse("mousePressed", -300, 146)
  await tab.mouse("mouseMoved", -100, 146)
  await halfway()
  await tab.mouse("mouseMoved", 0, 146)
  await tab.mouse("mouseReleased", 0, 146)
}

console.log("The sea comes back, and a new line shows where it did before the restart")
await withPage(softwareGpu, async tab => {
  const uncut = await pictures(tab)
  await cutTheSea(tab)
  const [sea, printedSea] = [await pictures(tab), await printed(tab)]
  assert.equal(Object.keys(sea).length, 8)
  await drawBelowTheBoats(tab)
  const [drawnOn, printedLine] = [await pictures(tab), await printed(tab)]
  await expectPictures(tab, sea, ["Blue loop: Its only side"])
  assert.ok(!await isSame(tab, drawnOn["Pink loop: One side"], sea["Pink loop: One side"]))
  assert.ok(!await isSame(tab, printedLine, printedSea))
  await tab.click("Undo")

  await restartGraphics(tab)
  await expectPictures(tab, sea)
  assert.ok(await isSame(tab, await printed(tab), printedSea))
  await drawBelowTheBoats(tab)
  await expectPictures(tab, drawnOn)
  assert.ok(await isSame(tab, await printed(tab), printedLine))
  for (const right of [sea, uncut]) {
    await tab.click("Undo")
    await expectPictures(tab, right)
  }
})

console.log("Whatever is going on as the graphics restart, the pictures are those of a reload")
await withPage(softwareGpu, async tab => {
  async function expectAsReloaded(print) {
    const shown = await pictures(tab)
    await tab.reload()
    await expectPictures(tab, shown)
    assert.ok(await isSame(tab, await printed(tab), print))
  }

  // The buttons are pressed while the canvases are gone. By the last of these restarts, Chromium
  // has given up on its GPU.
  await cutTheSea(tab)
  const vine = ["Examples", "A vine, with three half twists", "Pen"]
  for (const labels of [[], ["2 half twists"], vine]) {
    await pictures(tab)
    await tab.run(labels => {
      document.querySelector("#strip").addEventListener("contextlost", async () => {
        for (const label of [...labels, "Strip to print"]) {
          [...document.querySelectorAll("button")]
            .find(button => (button.ariaLabel ?? button.textContent.trim()) === label)
            .click()
          await new Promise(requestAnimationFrame)
        }
      })
    }, labels)
    await restartGraphics(tab)
    await expectAsReloaded(await tab.download())
  }
})

console.log("A strip that's printed before the page has heard of the restart still has its ink")
await withPage(softwareGpu, async tab => {
  const right = await printed(tab)
  await tab.send("Browser.crashGpuProcess")
  assert.ok(await isSame(tab, await printed(tab), right))
})

console.log("Every picture comes back while the pen is down, and the line goes on")
await withPage(softwareGpu, async tab => {
  await cutTheSea(tab)
  await drawBelowTheBoats(tab)
  const drawnOn = await pictures(tab)
  await tab.click("Undo")
  await drawBelowTheBoats(tab, async () => {
    const before = await pictures(tab)
    await restartGraphics(tab)
    await expectPictures(tab, before, ["model", "strip", "overview", "Blue loop: Its only side"])
  })
  await expectPictures(tab, drawnOn)
})

console.log("Any one canvas that's wiped by itself is painted again, even if it's hidden")
await withPage([], async tab => {
  await tab.send("Page.enable")
  await tab.send("Page.addScriptToEvaluateOnNewDocument", {
    source: `(${() => {
      const { getContext } = HTMLCanvasElement.prototype
      window.canvases = new Set()
      HTMLCanvasElement.prototype.getContext = function (...options) {
        canvases.add(this)
        return getContext.apply(this, options)
      }
    }})()`,
  })
  await tab.reload()
  await cutTheSea(tab)
  await tab.reload()
  const shown = await pictures(tab)
  const count = await tab.run(() => canvases.size)
  assert.ok(count > Object.keys(shown).length)
  for (let index = 0; index < count; index++) {
    const read = () => tab.run(index => [...canvases][index].toDataURL(), index)
    const before = await read()
    await tab.run(index => {
      const canvas = [...canvases][index]
      canvas.dispatchEvent(new Event("contextlost"))
      canvas.getContext("2d").reset()
      canvas.dispatchEvent(new Event("contextrestored"))
    }, index)
    await eventually(async () => assert.ok(await read() === before, `canvas ${index}`))
    await expectPictures(tab, shown)
  }
})
