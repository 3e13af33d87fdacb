#!/usr/bin/env node
// What a page test can't do: take the focus from the window, and drag with the right mouse button.
import { deepEqual } from "node:assert/strict"
import { expectAt, expectText, position, waitFrames } from "./support/board.mjs"
import { game, inChromium } from "./support/chromium.mjs"

async function openGame(openTab) {
  const tab = await openTab()
  await tab.visit(game)
  await expectAt(tab, 4, 0, 0)
  return tab
}

const holdLeft = tab => tab.send("Input.dispatchKeyEvent", { type: "keyDown", key: "ArrowLeft" })

// Stet keeps a key of its own there too, which it writes a few seconds after the page opens.
const savedKeys = tab => tab.run(() => Object.keys(localStorage).filter(key => !key.startsWith("stet:")))

const boxOf = (tab, selector) =>
  tab.run(it => document.querySelector(it).getBoundingClientRect().toJSON(), selector)

// The middle of a cell of the drawing, in the window.
async function cellAt(tab, column, height) {
  const box = await boxOf(tab, ".board canvas"), scale = box.width / 1250
  return { x: box.x + (48 + 72 * column) * scale, y: box.y + (644 - 36 * height) * scale }
}

async function drag(tab, button, from, to) {
  const send = (type, at) => tab.send("Input.dispatchMouseEvent", { type, button, clickCount: 1, ...at })
  await send("mousePressed", from)
  await send("mouseMoved", to)
  await send("mouseReleased", to)
}

await inChromium({
  async "a key that's held sails on while the window has the focus"(openTab) {
    const tab = await openGame(openTab)
    await holdLeft(tab)
    await expectAt(tab, 1, 0, 0)
  },

  async "a key that's held is let go when the window loses the focus"(openTab) {
    const tab = await openGame(openTab)

    // The page does this itself, so that it follows the press at once on any machine.
    await tab.run(() => addEventListener("keydown", () => setTimeout(dispatchEvent, 0, new Event("blur"))))
    await holdLeft(tab)
    await waitFrames(tab, 120)
    deepEqual(await position(tab), { column: 3, height: 0, count: 0 })
  },

  async "the right mouse button doesn't sail, and the left does"(openTab) {
    const tab = await openGame(openTab)
    const box = await boxOf(tab, '[aria-label="Sail right"]')
    const middle = { x: box.x + box.width / 2, y: box.y + box.height / 2 }
    await drag(tab, "right", middle, middle)
    await waitFrames(tab, 60)
    deepEqual(await position(tab), { column: 4, height: 0, count: 0 })
    deepEqual(await savedKeys(tab), [])

    await drag(tab, "left", middle, middle)
    deepEqual(await savedKeys(tab), ["place/standard/General Arrangement"])
  },

  async "the right mouse button doesn't draw, and the left does"(openTab) {
    const tab = await openGame(openTab)
    for (const button of ["All sheets", "Drawing office"]) await tab.click("button", button)
    await expectText(tab, ".readout", ["Pen at column 1, 0 m."])
    const [from, to] = [await cellAt(tab, 3, 2), await cellAt(tab, 6, 0)]
    const draft = () => tab.run(() => JSON.parse(localStorage.getItem("draft")))
    await drag(tab, "right", from, to)
    await expectText(tab, ".readout", ["Pen at column 6, 0 m."])
    deepEqual(await draft(), null)

    await drag(tab, "left", from, to)
    deepEqual((await draft()).layout.ground.slice(2, 4), ["..####..........", "................"])
  },
})
