#!/usr/bin/env node
// What the page does when the browser won't read what was saved. A page test can't refuse a read.
import assert from "node:assert/strict"
import { test } from "node:test"
import { withChromium } from "./support/chromium.mjs"

const haven = "/?galaxy=quiet&at=nede-lexe-73-f"
const noLogbook = "Your logbook couldn't be read"
const noWishes = "Your saved wishes couldn't be read"

// The logbook and the wishes are refused while `isRefusing` is true.
const failing = isRefusing => `{
  window.isRefusing = ${isRefusing}
  const real = IDBDatabase.prototype.transaction
  IDBDatabase.prototype.transaction = function (...args) {
    if (isRefusing) throw new DOMException("failed", "UnknownError")
    return real.apply(this, args)
  }
}`

const blocked = `{
  const refuse = () => { throw new DOMException("blocked", "SecurityError") }
  for (const name of ["localStorage", "sessionStorage"]) Object.defineProperty(window, name, { get: refuse })
  IDBFactory.prototype.open = refuse
}`

// Every record that's on the disk, by its key. A read waits for the writes that came before it.
const records = tab => tab.run(`(async () => {
  const done = request => new Promise(resolve => request.onsuccess = () => resolve(request.result))
  const files = (await done(indexedDB.open("stet-files/"))).transaction("files").objectStore("files")
  return Object.fromEntries((await done(files.getAll())).map(file => [file.key, file.body]))
})()`)

async function saveWish(tab, title, moons) {
  await tab.click("Wishes")
  await tab.type("Least moons", moons)
  await tab.type("Title", title)
  await tab.click("Save")
  await tab.until(`document.querySelector(".saved").innerText.includes("${title}")`)
}

async function saveHavenAndHome(browser) {
  const tab = await browser.open(haven)
  await tab.type("Name", "Haven")
  await tab.type("Note", "precious")
  await tab.click("Save to logbook")
  await saveWish(tab, "Home", "3")
  while (Object.keys(await records(tab)).length < 2);
  return tab
}

await withChromium(async freshBrowser => {
  await test("a page that couldn't read the logbook or the wishes says so, and offers no form", async () => {
    const browser = await freshBrowser()
    const first = await saveHavenAndHome(browser)
    const before = await records(first)
    const tab = await browser.open(haven, { prelude: failing(true) })
    await tab.shows(noLogbook)
    await tab.run("isRefusing = false")
    assert(!await tab.has("Name"))
    await tab.click("Logbook")
    await tab.shows(noLogbook)
    assert.doesNotMatch(await tab.text(), /0 worlds named|0 of 12|give it a name/i)
    assert.match(await tab.text(), /Reload the page/)
    await tab.click("Wishes")
    await tab.shows(noWishes)
    assert(!await tab.has("Title"))

    const reloaded = await browser.open(haven)
    await reloaded.shows("precious")
    await reloaded.click("Wishes", "Open: Home")
    await reloaded.until(`document.querySelector("[aria-label='Least moons']").value === "3"`)
    assert.deepEqual(await records(first), before)
    await browser.close()
  })

  for (const [how, prelude] of [["refused", failing(true)], ["blocked", blocked]]) {
    await test(`with storage ${how}, no world can be named, and all else works`, async () => {
      const browser = await freshBrowser()
      const tab = await browser.open(haven, { prelude })
      await tab.shows(noLogbook)
      assert(!await tab.has("Name"))
      await tab.visit("/?at=nede-lexe-333")
      await tab.click("Fly here")
      await tab.shows("At Nede Lexe 333")
      await tab.click("Rumors")
      await tab.shows("Every one is true.")
      await tab.click("Wishes")
      await tab.shows(noWishes)
      await tab.type("Rings", "yes")
      await tab.click("Seek")
      await tab.until(`document.querySelectorAll(".offers li").length === 5`)
      await browser.close()
    })
  }
})
