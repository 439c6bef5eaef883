#!/usr/bin/env node
// Two tabs share Chromium's real storage, filled to the last byte. Unlike a page test's, that may
// have room to replace an evening and none to keep it.
import assert from "node:assert/strict"
import { after, test } from "node:test"
import { openSite } from "./chromium.mjs"

const site = await openSite(process.env.SITE, "")
after(() => site.close())

// The functions from here to `setUp` run in the page.

// Saves Ada alone, and keeps this many large evenings.
function saveEvenings(count) {
  const house = residents => ({ pitches: Array(9).fill(60), residents })
  const resident = (id, name) => ({ id, name, home: 3, schedule: { times: [60, 300], hosts: [] } })
  const large = take => house(Array.from({ length: 24 }, (_, id) => resident(id, `${take}`.repeat(96))))
  localStorage.clear()
  localStorage.setItem("house", JSON.stringify(house([resident(0, "Ada")])))
  localStorage.setItem("shelf", JSON.stringify(Array.from({ length: count }, (_, at) => large(at))))
}

function fillStorage() {
  for (let size = 1 << 23; size > 0; size >>= 1) {
    try {
      localStorage.setItem("filler", (localStorage.getItem("filler") ?? "") + "x".repeat(size))
    } catch (error) {
      if (error.name !== "QuotaExceededError") throw error
    }
  }
}

// Presses these buttons, and says what the tab then shows and has stored.
async function press(...labels) {
  const all = selector => [...document.querySelectorAll(selector)]
  const settle = () => new Promise(done => setTimeout(() => requestAnimationFrame(done), 200))
  await settle()
  for (const label of labels) {
    const button = all("button, [role=menuitem]").find(it => [it.textContent, it.ariaLabel].includes(label))
    if (!button) throw new Error(`There's no "${label}".`)
    button.click()
    await settle()
  }

  return {
    shown: all(".timetable .name").length,
    notices: all(".toast").filter(it => it.textContent.includes("couldn't be saved")).length,
    saved: JSON.parse(localStorage.getItem("house")).residents.length,
    kept: JSON.parse(localStorage.getItem("shelf")).map(it => it.residents.length),
  }
}

// Opens a tab in which Bruno has moved in with Ada, and couldn't be saved.
async function setUp(context, keptCount) {
  const tab = await site.openTab()
  context.after(() => tab.close())
  await tab.run(saveEvenings, keptCount)
  await tab.run(fillStorage)
  const { shown, notices, saved } = await tab.resume(press, "Move someone in")
  assert.deepEqual({ shown, notices, saved }, { shown: 2, notices: 1, saved: 1 })
  return tab
}

const deleting = ["Delete", "Delete it"]

// Opens a tab that makes room, and saves Night owls with a sixth resident.
async function saveOwls(context) {
  const other = await site.openTab()
  context.after(() => other.close())
  await other.run(press, "Kept evenings", ...deleting, ...deleting, "Done")
  await other.resume(press, "Evenings", "Night owls", "Move someone in")
  return other
}

test("an edit first keeps the evening that another tab has saved", async context => {
  const tab = await setUp(context, 3)
  const other = await saveOwls(context)
  const expected = { shown: 2, notices: 0, saved: 2, kept: [24, 1, 6] }
  assert.deepEqual(await tab.resume(press, "People per car: 2"), expected)
  assert.deepEqual(await other.resume(press), expected)
})

test("an evening that there's no room to keep stays the saved one", async context => {
  const tab = await setUp(context, 3)
  const other = await saveOwls(context)
  await other.resume(fillStorage)
  const stored = { saved: 6, kept: [24, 1] }
  const edited = await tab.resume(press, "Dismiss", "People per car: 2")
  assert.deepEqual(edited, { shown: 2, notices: 1, ...stored })
  assert.deepEqual(await other.resume(press), { shown: 6, notices: 0, ...stored })
  assert.deepEqual(await other.run(press), { shown: 6, notices: 0, ...stored })

  const freed = await tab.resume(press, "Kept evenings", ...deleting)
  assert.deepEqual(freed, { shown: 2, notices: 0, saved: 2, kept: [1, 6] })
})

test("deleting a kept evening saves the edits that there was no room for", async context => {
  const tab = await setUp(context, 2)
  assert.equal((await tab.resume(press, "Dismiss")).notices, 0)
  assert.equal((await tab.resume(press, "Move someone in", "Split here")).notices, 1)
  const expected = { shown: 3, notices: 0, saved: 3, kept: [24] }
  assert.deepEqual(await tab.resume(press, "Kept evenings", ...deleting), expected)
  assert.deepEqual(await tab.run(press), expected)
})
