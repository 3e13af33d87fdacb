#!/usr/bin/env node
// Back and Forward, to a page that the browser has kept alive in its cache.
import { deepEqual } from "node:assert/strict"
import { setTimeout as sleep } from "node:timers/promises"
import { expectAt, expectText, position, waitFrames } from "./support/board.mjs"
import { elsewhere, expect, game, inChromium } from "./support/chromium.mjs"

// Leaves a mark that a reload would wipe.
const mark = tab => tab.run(() => { window.isCached = true })
const expectCached = tab => expect("the cache", () => tab.run(() => window.isCached), true)

async function play(tab, keys) {
  for (const key of keys) await tab.press({ "<": "ArrowLeft", ">": "ArrowRight" }[key] ?? key)
}

// Each of these plays sheet 1 from its start, and then says how that play has to be found.
const plays = {
  "a wreck, with its revision and its undos": {
    async make(tab) {
      await play(tab, " ")
      await expectAt(tab, 4, 5, 1)
      await play(tab, "<")
      await expectText(tab, ".revisions b", ["Rev. A "])
    },
    async find(tab) {
      await expectText(tab, ".readout", ["Patience fell 5 m, and is rated for 3 m. Kindly undo."])
      await play(tab, "z")
      await expectAt(tab, 4, 5, 1)
      await expectText(tab, ".revisions b", ["Rev. A "])
    },
  },
  "the engineer's share": {
    async make(tab) {
      await tab.click("button", "Ask the engineer to demonstrate")
      await expectText(tab, ".convoy .height", ["5 m"])
      await tab.click("button", "Take over from here")
    },
    async find(tab) {
      await expectText(tab, ".convoy .height", ["5 m"])
      await play(tab, ">>>>>>>>")
      await expectText(tab, ".stamp p", ["1 sluice, 1 by the engineer."])
    },
  },
  "a finish, which comes back at its start": {
    async make(tab) {
      await play(tab, " >>>>>>>>")
      await expectText(tab, ".stamp h2", ["Approved"])
    },
    async find(tab) {
      await expectAt(tab, 4, 0, 0)
      await play(tab, "z")
      await expectText(tab, ".stamp h2", ["Approved"])
    },
  },
}

// Each of these leaves the page, has the sheet played somewhere else, and comes back.
const trips = {
  async "Back, after play in the same tab"(tab, make) {
    for (const url of [elsewhere, game]) await tab.visit(url)
    await make(tab)
    for (const step of [-1, -1]) await tab.go(step)
  },
  async "Forward, after play in another tab"(tab, make, other) {
    await tab.go(-1)
    await other.show()
    await other.visit(game)
    await make(other)
    await tab.show()
    await tab.go(1)
  },
  async "Back, to a page whose own move couldn't be saved"(tab, make, other) {
    await withFullStorage(tab, () => play(tab, "<"))
    await tab.visit(elsewhere)
    await other.show()
    await other.visit(game)
    await make(other)
    await tab.show()
    await tab.go(-1)
  },
}

async function withFullStorage(tab, steps) {
  await tab.run(() => {
    window.setItem = Storage.prototype.setItem
    Storage.prototype.setItem = () => { throw new DOMException("full", "QuotaExceededError") }
  })
  await steps()
  await expect("the notice", () => tab.run(() => document.body.innerText.includes("be saved")), true)
  await tab.run(() => { Storage.prototype.setItem = window.setItem })
}

const checks = {}

// Gives `steps` the game in one tab, and a blank tab beside it.
function check(name, steps) {
  checks[name] = async openTab => {
    const other = await openTab(), tab = await openTab()
    for (const url of [elsewhere, game]) await tab.visit(url)
    await mark(tab)
    await steps(tab, other)
  }
}

check("Back doesn't destroy saved play", async tab => {
  for (const url of [elsewhere, game]) await tab.visit(url)
  for (const [key, column] of [[" ", 4], ["ArrowRight", 5], ["ArrowRight", 6]]) {
    await tab.press(key)
    await expectAt(tab, column, 5, 1)
  }

  for (const step of [-1, -1]) await tab.go(step)
  await expectCached(tab)
  await expectAt(tab, 6, 5, 1)
  await tab.press("ArrowRight")
  await tab.reload()
  await expectAt(tab, 7, 5, 1)
  for (const _ of Array(4)) await tab.press("z")
  await expectAt(tab, 4, 0, 0)
})

for (const [way, travel] of Object.entries(trips)) {
  for (const [what, { make, find }] of Object.entries(plays)) {
    check(`${way}: ${what}`, async (tab, other) => {
      await travel(tab, make, other)
      await expectCached(tab)
      await find(tab)
    })
  }
}

check("a move that couldn't be saved is still there, if it was the last", async tab => {
  await withFullStorage(tab, () => play(tab, " "))
  await tab.visit(elsewhere)
  await tab.go(-1)
  await expectCached(tab)
  await expectAt(tab, 4, 5, 1)
})

check("a trial is left as it stood, and no longer under sail", async tab => {
  for (const button of ["All sheets", "Drawing office", "Copy sheet", "Trial"]) {
    await tab.click("button", button)
  }

  await expectAt(tab, 4, 0, 0)
  await play(tab, " ")
  await expectAt(tab, 4, 5, 1)

  // The page is left with most of these still waiting.
  await play(tab, "><".repeat(50))
  await tab.visit(elsewhere)
  await tab.go(-1)
  await expectCached(tab)

  // The move that had begun plays out.
  await waitFrames(tab, 60)
  const { column } = await position(tab)
  for (const _ of Array(10)) {
    await sleep(100)
    deepEqual(await position(tab), { column, height: 5, count: 1 })
  }
})

await inChromium(checks)
