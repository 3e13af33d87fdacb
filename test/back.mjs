#!/usr/bin/env node
// Back and Forward, to a page that the browser has kept alive in its cache.
import { elsewhere, expect, game, inChromium } from "./support/chromium.mjs"

// Patience's height, the count, and the column that has the helm's mark at that height.
const position = tab => tab.run(() => {
  const height = parseFloat(document.querySelector(".convoy .height").textContent)
  const canvas = document.querySelector(".board canvas"), scale = canvas.width / 1250
  const row = canvas.getContext("2d").getImageData(0, (606 - 36 * height) * scale, canvas.width, 1)
  const isInked = x => row.data[4 * Math.floor(x * scale)] > 220
  const columns = Array.from({ length: 16 }, (_, index) => index + 1)
  return {
    column: columns.find(column => [46, 48, 50].every(x => isInked(x + 72 * column))),
    height,
    count: Number(document.querySelectorAll(".title-block dd")[1].textContent),
  }
})

const expectAt = (tab, column, height, count) =>
  expect("Patience", () => position(tab), { column, height, count })

// Leaves a mark that a reload would wipe.
const mark = tab => tab.run(() => { window.isCached = true })
const expectCached = tab => expect("the cache", () => tab.run(() => window.isCached), true)

await inChromium(async openTab => {
  const tab = await openTab()
  await tab.visit(game)
  await mark(tab)
  for (const url of [elsewhere, game]) await tab.visit(url)
  for (const [key, column] of [[" ", 4], ["ArrowRight", 5], ["ArrowRight", 6]]) {
    await tab.press(key)
    await expectAt(tab, column, 5, 1)
  }

  for (const step of [-1, -1]) await tab.go(step)
  await expectCached(tab)
  await expectAt(tab, 6, 5, 1)
  await tab.press("ArrowRight")
  await tab.reload()
  await expectAt(tab, 7, 5, 1)
  for (const _ of Array(4)) await tab.press("z")
  await expectAt(tab, 4, 0, 0)
})
