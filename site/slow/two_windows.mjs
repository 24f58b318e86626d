#!/usr/bin/env node
// Flies two galaxies' ships at once, in real windows, which hear of each other's saves a little
// late. It takes a few minutes, so the gate doesn't run it.
//
//     stet build && SITE=site/tmp/site site/slow/two_windows.mjs
import assert from "node:assert/strict"
import { test } from "node:test"
import { setTimeout as sleep } from "node:timers/promises"
import { withChromium } from "../test/support/chromium.mjs"

const trips = [
  ["/?galaxy=quiet&at=nede-leqe-5", "At Nede Leqe 5\n19 jumps, 87 light years"],
  ["/?galaxy=amber&at=remo-dimi-5", "At Remo Dimi 5\n22 jumps, 98 light years"],
]

await withChromium(async freshBrowser => {
  for (let attempt = 0; attempt < 12; attempt++) {
    const gap = Math.round(2000 * attempt / 11)
    await test(`both ships arrive, when they set out ${gap} ms apart`, async context => {
      const browser = await freshBrowser()
      context.after(browser.close)
      const tabs = []
      for (const [address] of trips) tabs.push(await browser.open(address, { isStill: false }))
      await Promise.all(tabs.map(async (tab, index) => {
        await sleep(index * gap)
        await tab.click("Fly here")
        await tab.shows("Bound for")
        await tab.until(`!document.body.innerText.includes("Bound for")`)
        assert.doesNotMatch(await tab.text(), /flight is off/)
      }))

      for (const [index, [address, status]] of trips.entries()) {
        assert.equal(await tabs[index].text(".ship .lines"), status)
        await tabs[index].visit(address)
        assert.equal(await tabs[index].text(".ship .lines"), status)
      }
    })
  }
})
