#!/usr/bin/env node
// Crashes Chromium's GPU process, which wipes every canvas, and reads the pictures back.
import assert from "node:assert/strict"
import { createHash } from "node:crypto"
import { eventually, withPage } from "./chromium.mjs"

const softwareGpu = [
  "--enable-gpu", "--use-gl=angle", "--use-angle=swiftshader", "--enable-unsafe-swiftshader",
  "--ignore-gpu-blocklist", "--enable-gpu-rasterization",
]

const digest = bytes => createHash("sha256").update(bytes).digest("hex").slice(0, 12)

// Every canvas on the page, by name, once none is blank and they've stopped changing.
function pictures(tab) {
  const read = async () => {
    const all = await tab.run(async () => {
      for (let i = 0; i < 3; i++) await new Promise(requestAnimationFrame)
      return [...document.querySelectorAll("canvas")].map(canvas => {
        const blank = canvas.cloneNode().toDataURL()
        if (canvas.toDataURL() === blank) throw new Error(`${canvas.outerHTML} is blank`)
        return [canvas.id || canvas.ariaLabel, canvas.toDataURL()]
      })
    })
    return Object.fromEntries(all.map(([name, picture]) => [name, digest(picture)]))
  }

  return eventually(async () => {
    const first = await read()
    assert.deepEqual(await read(), first)
    return first
  })
}

const expectPictures = (tab, right) =>
  eventually(async () => assert.deepEqual(await pictures(tab), right))

async function printed(tab) {
  await tab.click("Strip to print")
  return digest(await tab.download())
}

async function restartGraphics(tab) {
  await tab.run(() => {
    const strip = document.querySelector("#strip")
    window.restored = new Promise(done => strip.addEventListener("contextrestored", () => done()))
  })
  await tab.send("Browser.crashGpuProcess")
  await tab.run(() => window.restored)
}

async function cutTheSea(tab) {
  for (const label of ["Scissors", "Cut at a third", "Pen"]) await tab.click(label)
}

// A line ends at the strip's middle, so that the model is left turned as a reload turns it.
async function drawBelowTheBoats(tab) {
  await tab.mouse("mousePressed", -300, 146)
  await tab.mouse("mouseMoved", 0, 146)
  await tab.mouse("mouseReleased", 0, 146)
}

console.log("The sea comes back, and a new line shows where a reload shows it")
await withPage(softwareGpu, async tab => {
  const uncut = await pictures(tab)
  await cutTheSea(tab)
  const [sea, printedSea] = [await pictures(tab), await printed(tab)]
  assert.equal(Object.keys(sea).length, 8)
  await restartGraphics(tab)
  await expectPictures(tab, sea)
  assert.equal(await printed(tab), printedSea)

  await drawBelowTheBoats(tab)
  const [drawnOn, printedLine] = [await pictures(tab), await printed(tab)]
  assert.notEqual(drawnOn["Pink loop: One side"], sea["Pink loop: One side"])
  assert.equal(drawnOn["Blue loop: Its only side"], sea["Blue loop: Its only side"])
  assert.notEqual(printedLine, printedSea)
  for (const [label, right] of [["Undo", sea], ["Undo", uncut], ["Redo", sea], ["Redo", drawnOn]]) {
    await tab.click(label)
    await expectPictures(tab, right)
  }

  await tab.reload()
  await expectPictures(tab, drawnOn)
  assert.equal(await printed(tab), printedLine)
})

console.log("Whatever is going on as the graphics restart, the pictures are those of a reload")
await withPage(softwareGpu, async tab => {
  async function expectAsReloaded(print) {
    const shown = await pictures(tab)
    await tab.reload()
    await expectPictures(tab, shown)
    assert.equal(await printed(tab), print)
  }

  // The buttons are pressed while the canvases are gone. By the last of these restarts, Chromium
  // has given up on its GPU.
  await cutTheSea(tab)
  for (const labels of [[], ["2 half twists"], ["Examples", "A vine, with three half twists"]]) {
    await pictures(tab)
    await tab.run(labels => {
      document.querySelector("#strip").addEventListener("contextlost", async () => {
        for (const label of [...labels, "Strip to print"]) {
          [...document.querySelectorAll("button")]
            .find(button => (button.ariaLabel ?? button.textContent.trim()) === label)
            .click()
          await new Promise(requestAnimationFrame)
        }
      })
    }, labels)
    await restartGraphics(tab)
    await expectAsReloaded(digest(await tab.download()))
  }
})

console.log("Every picture comes back while the pen is down, and the line goes on")
await withPage(softwareGpu, async tab => {
  await cutTheSea(tab)
  await tab.mouse("mousePressed", -300, 146)
  await tab.mouse("mouseMoved", -100, 146)
  const before = await pictures(tab)
  await restartGraphics(tab)
  await eventually(async () => {
    const after = await pictures(tab)
    for (const name of ["model", "strip", "overview", "Blue loop: Its only side"]) {
      assert.equal(after[name], before[name])
    }
  })

  await tab.mouse("mouseMoved", 0, 146)
  await tab.mouse("mouseReleased", 0, 146)
  const shown = await pictures(tab)
  await tab.reload()
  await expectPictures(tab, shown)
})

console.log("Any one canvas that's wiped by itself is painted again, even if it's hidden")
await withPage([], async tab => {
  await tab.send("Page.enable")
  await tab.send("Page.addScriptToEvaluateOnNewDocument", {
    source: `(${() => {
      const { getContext } = HTMLCanvasElement.prototype
      window.canvases = new Set()
      HTMLCanvasElement.prototype.getContext = function (...options) {
        canvases.add(this)
        return getContext.apply(this, options)
      }
    }})()`,
  })
  await tab.reload()
  await cutTheSea(tab)
  await tab.reload()
  const shown = await pictures(tab)
  const count = await tab.run(() => canvases.size)
  assert.ok(count > Object.keys(shown).length)
  for (let index = 0; index < count; index++) {
    const read = () => tab.run(index => [...canvases][index].toDataURL(), index).then(digest)
    const before = await read()
    await tab.run(index => {
      const canvas = [...canvases][index]
      canvas.dispatchEvent(new Event("contextlost"))
      canvas.getContext("2d").reset()
      canvas.dispatchEvent(new Event("contextrestored"))
    }, index)
    await eventually(async () => assert.equal(await read(), before))
    await expectPictures(tab, shown)
  }
})
