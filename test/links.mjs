#!/usr/bin/env node
// Links that are opened at the same moment, each in a tab of its own.
import { elsewhere, expect, game, inChromium } from "./support/chromium.mjs"

function linkTo(title) {
  const layout = {
    ground: Array(18).fill(".".repeat(16)),
    ships: [{ column: 2, height: 0 }],
    basins: [],
    harbor: { first: 3, last: 3, height: 0 },
  }
  const sheet = JSON.stringify({ title, notes: [], layout, method: ">" })
  return `${game}#sheet=${Buffer.from(sheet).toString("base64url")}`
}

async function openTogether(openTab, titles) {
  const tabs = await Promise.all(titles.map(openTab))
  await Promise.all(tabs.map((tab, index) => tab.visit(linkTo(titles[index]))))
  return tabs
}

// The titles in All sheets, which is left open.
async function listed(tab) {
  await tab.show()
  if ((await tab.texts("dialog")).length === 0) await tab.click("button", "All sheets")
  return (await tab.texts(".yours b")).map(text => text.split(". ")[1])
}

async function expectEachShown(tabs, titles) {
  for (const [index, tab] of tabs.entries()) {
    await tab.show()
    await expect("the board", () => tab.texts("nav h2 span"), [titles[index]])
  }
}

// Every tab has to list just these, in the order that the first does.
async function expectListed(tabs, titles) {
  await expect("the list", async () => (await listed(tabs[0])).sort(), titles)
  const order = await listed(tabs[0])
  for (const tab of tabs) await expect("the order", () => listed(tab), order)
  return order
}

async function remove(tab, title) {
  await tab.click(`.yours [aria-label="${title}"] button`, "Remove")
  await tab.click("dialog.confirm button", "Remove")
}

await inChromium({
  async "links that are opened together are all listed, until one is removed"(openTab) {
    const titles = ["A", "B", "C", "A"]
    const tabs = await openTogether(openTab, titles)
    const fifth = await openTab()
    await fifth.visit(game)
    const order = await expectListed([fifth, ...tabs], ["A", "B", "C"])
    await expectEachShown(tabs, titles)

    await fifth.show()
    await remove(fifth, "B")
    await expectListed([fifth], ["A", "C"])
    for (const tab of [fifth, ...tabs]) {
      await tab.show()
      await tab.reload()
      await expect("the list", () => listed(tab), order.filter(title => title !== "B"))
    }
  },

  async "a page that Back wakes has the list as it is now, and adds to that"(openTab) {
    const [tab, other] = await openTogether(openTab, ["A", "B"])
    await expectListed([tab, other], ["A", "B"])
    await tab.visit(elsewhere)
    await other.visit(linkTo("C"))
    await expectListed([other], ["A", "B", "C"])
    await remove(other, "A")
    await expectListed([other], ["B", "C"])
    await tab.show()
    await tab.go(-1)
    await expectEachShown([tab], ["General Arrangement"])
    await tab.visit(linkTo("D"))
    await expectListed([tab, other], ["B", "C", "D"])
  },
})
