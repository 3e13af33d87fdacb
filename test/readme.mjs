#!/usr/bin/env node
// The two examples in README.md have to run as they're shown.
import { deepEqual, ok } from "node:assert/strict"
import { readFileSync } from "node:fs"
import { expectAt, expectText } from "./support/board.mjs"
import { game, inChromium } from "./support/chromium.mjs"

const readme = readFileSync("README.md", "utf8")

// The page has to show these texts, and README.md has to quote them.
async function expectQuoted(tab, selector, texts) {
  await expectText(tab, selector, texts)
  for (const text of texts) ok(readme.replaceAll("\n", " ").includes(`"${text}"`), text)
}

await inChromium({
  async "sheet 1 is finished by Space and eight Rights"(openTab) {
    const tab = await openTab()
    await tab.visit(game)
    await expectQuoted(tab, ".readout", ["Meet at 5 m: Patience up 5 m, Basin A down 5 m."])
    await tab.press(" ")
    await expectAt(tab, 4, 5, 1)
    for (const _ of Array(8)) await tab.press("ArrowRight")
    await expectQuoted(tab, ".stamp :is(h2, p)", ["Approved", "1 sluice, as estimated. Nobody jumped."])
  },

  async "the link holds the JSON that's shown, and opens"(openTab) {
    const [, code] = readme.match(/^\[example\]: .*#sheet=(.*)$/m)
    const shown = JSON.parse(readme.match(/```json([^`]*)```/)[1])
    deepEqual(JSON.parse(Buffer.from(code, "base64url")), shown)

    const tab = await openTab()
    await tab.visit(`${game}#sheet=${code}`)
    await expectText(tab, "nav h2 > *", ["Your sheet 1 of 1", shown.title])
  },
})
