#!/usr/bin/env node
// What the page does when the browser won't read what was saved. A page test can't refuse a read.
import assert from "node:assert/strict"
import { test } from "node:test"
import { setTimeout as sleep } from "node:timers/promises"
import { withChromium } from "./support/chromium.mjs"

const haven = "/?galaxy=quiet&at=nede-lexe-73-f"
const noLogbook = "Your logbook couldn't be read"
const noWishes = "Your saved wishes couldn't be read"

// Reading the logbook and the wishes is refused while `isRefusing` is true. Writing would work.
const failing = isRefusing => `{
  Object.assign(window, { isRefusing: ${isRefusing}, refusals: 0 })
  const real = IDBDatabase.prototype.transaction
  IDBDatabase.prototype.transaction = function (...args) {
    if (!isRefusing || args[1] === "readwrite") return real.apply(this, args)
    refusals += 1
    throw new DOMException("failed", "UnknownError")
  }
}`

// Ships can't be read, though they could be written.
const blind = `Storage.prototype.getItem = () => { throw new DOMException("failed", "UnknownError") }`

const blocked = `{
  const refuse = () => { throw new DOMException("blocked", "SecurityError") }
  for (const name of ["localStorage", "sessionStorage"]) Object.defineProperty(window, name, { get: refuse })
  IDBFactory.prototype.open = refuse
}`

// Every record that's on the disk, by its key. A read waits for the writes that came before it.
const records = tab => tab.run(`(async () => {
  const done = request => new Promise(resolve => request.onsuccess = () => resolve(request.result))
  const database = await done(indexedDB.open("stet-files/"))
  const files = database.transaction("files", "readwrite").objectStore("files")
  return Object.fromEntries((await done(files.getAll())).map(file => [file.key, file.body]))
})()`)

async function saveWish(tab, title, moons) {
  await tab.click("Wishes")
  await tab.type("Least moons", moons)
  await tab.type("Title", title)
  await tab.click("Save")
  await tab.until(`document.querySelector(".saved").innerText.includes("${title}")`)
}

async function saveHavenAndHome(browser) {
  const tab = await browser.open(haven)
  await tab.type("Name", "Haven")
  await tab.type("Note", "precious")
  await tab.click("Save to logbook")
  await saveWish(tab, "Home", "3")
  await tab.until(async () => "wishes/Home" in await records(tab))
  return tab
}

// Every way to write over Haven or Home. The `first` steps are taken before the tab loses track of
// them. Of the `rest`, it takes as many as the page still offers. A pair is a field and its text.
const wish = ["Wishes", ["Least moons", "9"], ["Title", "Home"], "Save"]
const attempts = {
  "naming a world": { rest: [["Name", "Second"], "Save to logbook"] },
  "saving a wish": { rest: wish },
  "editing an entry": { first: ["Edit", ["Name", "Second"]], rest: ["Save to logbook"] },
  "removing an entry": { first: [], rest: ["Remove"] },
  "undoing an entry's removal": { first: ["Remove"], rest: ["Undo"] },
  "agreeing to replace a wish": { first: wish, rest: ["Replace"] },
  "removing a wish": { first: ["Wishes"], rest: ["Remove: Home"] },
  "undoing a wish's removal": { first: ["Wishes", "Remove: Home"], rest: ["Undo"] },
}

const take = (tab, step) => Array.isArray(step) ? tab.type(...step) : tab.click(step)

// Saves other words for Haven's world, and another wish as Home.
async function changeBoth(tab) {
  await tab.visit(haven)
  await tab.until(`/In your logbook|Save to logbook/.test(document.body.innerText)`)
  if (await tab.has("Edit")) await tab.click("Edit")
  await tab.type("Name", "Harbor")
  await tab.click("Save to logbook", "Wishes")
  if (await tab.has("Remove: Home")) await tab.click("Remove: Home")
  await saveWish(tab, "Home", "5")
  await tab.until(async () => /moons:5/.test((await records(tab))["wishes/Home"]))
}

await withChromium(async freshBrowser => {
  for (const [attempt, { first, rest }] of Object.entries(attempts)) {
    await test(`what a tab couldn't read outlasts its ${attempt}`, async () => {
      const browser = await freshBrowser()
      const other = await saveHavenAndHome(browser)

      // It's refused either as it opens, or later, as it hears of the other tab's saves.
      const tab = await browser.open(haven, { prelude: failing(!first) })
      if (first) {
        await tab.shows("precious")
        for (const step of first) await take(tab, step)
        await records(tab)
        await tab.run("isRefusing = true")
        await changeBoth(other)
      }

      await tab.until("refusals >= 2")
      await sleep(200)
      const before = await records(other)
      for (const step of rest) {
        if (await tab.has([step].flat()[0])) await take(tab, step)
        await sleep(100)
      }

      assert.deepEqual(await records(tab), before)
      await browser.close()
    })
  }

  await test("a page that couldn't read the logbook or the wishes says so, and offers no form", async () => {
    const browser = await freshBrowser()
    const first = await saveHavenAndHome(browser)
    const before = await records(first)
    const tab = await browser.open(haven, { prelude: failing(true) })
    await tab.shows(noLogbook)
    await tab.run("isRefusing = false")
    assert(!await tab.has("Name"))
    await tab.click("Logbook")
    await tab.shows(noLogbook)
    assert.doesNotMatch(await tab.text(), /0 worlds named|0 of 12|give it a name/i)
    assert.match(await tab.text(), /Reload the page/)
    await tab.click("Wishes")
    await tab.shows(noWishes)
    assert(!await tab.has("Title"))

    const reloaded = await browser.open(haven)
    await reloaded.shows("precious")
    await reloaded.click("Wishes", "Open: Home")
    await reloaded.until(`document.querySelector("[aria-label='Least moons']").value === "3"`)
    assert.deepEqual(await records(first), before)
    await browser.close()
  })

  await test("a ship that a tab couldn't read outlasts its flying", async () => {
    const browser = await freshBrowser()
    const first = await browser.open("/?at=nede-lexe-211")
    await first.click("Fly here")
    await first.shows("At Nede Lexe 211")
    const tab = await browser.open("/?at=nede-lexe-333", { prelude: blind })
    await tab.click("Fly here")
    await tab.shows("couldn't be saved")
    await (await browser.open(haven)).shows("At Nede Lexe 211")
    await browser.close()
  })

  for (const [how, prelude] of [["refused", failing(true)], ["blocked", blocked]]) {
    await test(`with storage ${how}, no world can be named, and all else works`, async () => {
      const browser = await freshBrowser()
      const tab = await browser.open(haven, { prelude })
      await tab.shows(noLogbook)
      assert(!await tab.has("Name"))
      await tab.visit("/?at=nede-lexe-333")
      await tab.click("Fly here")
      await tab.shows("At Nede Lexe 333")
      await tab.click("Rumors")
      await tab.shows("Every one is true.")
      await tab.click("Wishes")
      await tab.shows(noWishes)
      await tab.type("Rings", "yes")
      await tab.click("Seek")
      await tab.until(`document.querySelectorAll(".offers li").length === 5`)
      await browser.close()
    })
  }
})
