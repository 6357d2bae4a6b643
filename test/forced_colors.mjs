#!/usr/bin/env node
// Turns on forced colors, as a high contrast theme does, and reads the screen's pixels.
import assert from "node:assert/strict"
import { eventually, withPage } from "./chromium.mjs"

const inks = {
  Navy: "#1d2b53", Red: "#d6293e", Orange: "#e8720c", Green: "#12814f", Blue: "#1a6fd4",
  Purple: "#8338c4",
}
const nibs = ["Fine", "Medium", "Broad"]
const schemes = ["light", "dark"]

const force = (tab, scheme) =>
  tab.setMedia({ "forced-colors": "active", "prefers-color-scheme": scheme })

const count = (colors, color) => colors.filter(other => other === color).length

function gray(color) {
  const [red, green, blue] = Buffer.from(color.slice(1), "hex")
  return 0.299 * red + 0.587 * green + 0.114 * blue
}

const standsOut = (color, ground) => Math.abs(gray(color) - gray(ground)) >= 100

// A button is 32 pixels square. Its dot is up to 22 across, and a chosen one's ring is at its edge.
async function swatch(tab, label) {
  const colors = await tab.colors(`.swatch[aria-label=${label}]`)
  const [ring, ground, dot] = [0, 3, 16].map(x => colors[16 * 32 + x])
  return { dot, area: count(colors, dot), ground, isMarked: standsOut(ring, ground) }
}

async function expectPen(tab, chosenInk, chosenNib) {
  for (const [label, color] of Object.entries(inks)) {
    const { dot, ground, isMarked } = await swatch(tab, label)
    assert.equal(dot, color, label)
    assert.ok(standsOut(dot, ground), label)
    assert.equal(isMarked, label === chosenInk, label)
  }

  let smaller = 0
  for (const label of nibs) {
    const { dot, area, ground, isMarked } = await swatch(tab, label)
    assert.ok(dot === inks[chosenInk] && standsOut(dot, ground) && area > 2 * smaller, label)
    assert.equal(isMarked, label === chosenNib, label)
    smaller = area
  }
}

async function expectChip(tab, number, color) {
  const colors = await tab.colors(`.chips li:nth-child(${number})`)
  assert.ok(count(colors, color) > colors.length / 2, `chip ${number}`)
}

await withPage([], async tab => {
  console.log("The inks show their colors, the nibs their sizes, and the chips their loops' colors")
  for (const label of ["Scissors", "Cut at a third", "Pen"]) await tab.click(label)
  for (const scheme of schemes) {
    await force(tab, scheme)
    await eventually(async () => {
      await expectPen(tab, "Navy", "Medium")
      await expectChip(tab, 1, "#ffcdd2")
      await expectChip(tab, 2, "#c4e4ff")
    })
  }

  console.log("Whichever ink and nib are chosen, just those are marked")
  for (const [index, ink] of Object.keys(inks).entries()) {
    await force(tab, schemes[index % 2])
    for (const label of [ink, nibs[index % 3]]) await tab.click(label)
    await eventually(() => expectPen(tab, ink, nibs[index % 3]))
  }

  console.log("Whatever the page fills with a color keeps it, and its words keep theirs")
  await tab.run(() => {
    const cuts = Array.from({ length: 11 }, (_, i) => i + 1)
    localStorage["twisted-loop"] = JSON.stringify({ band: { half_twists: 2, cuts } })
  })
  await tab.reload()
  const filled = () => tab.run(() => {
    return [...document.querySelectorAll("[style*=background]")].map(element => {
      const { backgroundColor, color } = getComputedStyle(element)
      return [backgroundColor, element.textContent && color]
    })
  })
  await tab.setMedia({})
  const usual = await filled()
  assert.equal(usual.length, 12 + 6 + 3)
  for (const scheme of schemes) {
    await force(tab, scheme)
    await eventually(async () => assert.deepEqual(await filled(), usual))
  }
})
