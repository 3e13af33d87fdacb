// Reads the board in a tab that chromium.mjs has opened.
import { expect } from "./chromium.mjs"

// Patience's height, the count, and the column that has the helm's mark at that height.
export const position = tab => tab.run(() => {
  const height = parseFloat(document.querySelector(".convoy .height").textContent)
  const canvas = document.querySelector(".board canvas"), scale = canvas.width / 1250
  const row = canvas.getContext("2d").getImageData(0, (606 - 36 * height) * scale, canvas.width, 1)
  const isInked = x => row.data[4 * Math.floor(x * scale)] > 220
  const columns = Array.from({ length: 16 }, (_, index) => index + 1)
  return {
    column: columns.find(column => [46, 48, 50].every(x => isInked(x + 72 * column))),
    height,
    count: Number(document.querySelectorAll(".title-block dd")[1].textContent),
  }
})

export const expectAt = (tab, column, height, count) =>
  expect("Patience", () => position(tab), { column, height, count })

export const expectText = (tab, selector, texts) => expect(selector, () => tab.texts(selector), texts)

// Play goes by frames, so this gives it the same time however slow the machine is.
export async function waitFrames(tab, count) {
  for (const _ of Array(count)) await tab.run(() => new Promise(requestAnimationFrame))
}
