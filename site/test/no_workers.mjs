#!/usr/bin/env node
// What the page does in a browser that has no workers. A page test can't take them away.
import assert from "node:assert/strict"
import { test } from "node:test"
import { withChromium } from "./support/chromium.mjs"

await withChromium(async freshBrowser => {
  await test("with no workers, a wish's link still gets its offers", async () => {
    const browser = await freshBrowser()
    const link = "/?galaxy=quiet&wish=world:ocean,rings:yes"
    const tab = await browser.open(link, { prelude: "delete window.Worker" })
    assert.equal(await tab.run("typeof Worker"), "undefined")
    await tab.shows("Asked 3,690 systems, out to 14 jumps.")
    assert.deepEqual(
      await tab.run(`[...document.querySelectorAll(".offers strong")].map(it => it.innerText)`),
      ["Nede Lexe 123 e", "Nede Lexe 174 e", "Nede Leve 318 d", "Nede Levi 321 d", "Nede Lese 105 c"],
    )
    await browser.close()
  })
})
