#!/usr/bin/env node
// Two tabs share Chromium's real storage, filled to the last byte. Unlike a page test's, that may
// have room to replace an evening and none to keep it.
import assert from "node:assert/strict"
import { after, test } from "node:test"
import { setTimeout as sleep } from "node:timers/promises"
import { isDeepStrictEqual } from "node:util"
import { openSite, press } from "./chromium.mjs"

const site = await openSite(process.env.SITE, "")
after(() => site.close())

// The functions from here to `setUp` run in the page.

// Saves Ada alone, and keeps this many large evenings.
function saveEvenings(count) {
  const house = residents => ({ pitches: Array(9).fill(60), residents })
  const resident = (id, name) => ({ id, name, home: 3, schedule: { times: [60, 300], hosts: [] } })
  const large = take => house(Array.from({ length: 24 }, (_, id) => resident(id, `${take}`.repeat(96))))
  localStorage.clear()
  localStorage.setItem("house", JSON.stringify(house([resident(0, "Ada")])))
  localStorage.setItem("shelf", JSON.stringify(Array.from({ length: count }, (_, at) => large(at))))
}

// Uses up whatever room is left.
function addFiller() {
  for (let size = 1 << 23; size > 0; size >>= 1) {
    try {
      localStorage.setItem("filler", (localStorage.getItem("filler") ?? "") + "x".repeat(size))
    } catch (error) {
      if (error.name !== "QuotaExceededError") throw error
    }
  }
}

// Each evening goes by its number of residents.
function look() {
  const toasts = [...document.querySelectorAll(".toast")]
  return {
    shown: document.querySelectorAll(".timetable .name").length,
    notices: toasts.filter(it => it.textContent.includes("couldn't be saved")).length,
    saved: JSON.parse(localStorage.getItem("house")).residents.length,
    kept: JSON.parse(localStorage.getItem("shelf")).map(it => it.residents.length),
  }
}

// Opens a tab in which Bruno has moved in with Ada, and couldn't be saved.
async function setUp(context, keptCount) {
  const tab = await site.openTab()
  context.after(() => tab.close())
  await tab.run(saveEvenings, keptCount)
  await tab.run(addFiller)
  await tab.resume(press, "Move someone in")
  await comesTo(tab, { shown: 2, notices: 1, saved: 1, kept: Array(keptCount).fill(24) })
  return tab
}

// One tab's saves take a moment to reach another.
async function comesTo(tab, expected) {
  for (let tries = 0; tries < 200; tries++) {
    if (isDeepStrictEqual(await tab.resume(look), expected)) return
    await sleep(100)
  }
  assert.deepEqual(await tab.resume(look), expected)
}

const deleting = ["Delete", "Delete it"]

// Opens a tab that makes room, and saves Night owls with a sixth resident.
async function saveOwls(context) {
  const other = await site.openTab()
  context.after(() => other.close())
  await other.run(press, "Kept evenings", ...deleting, ...deleting, "Done")
  await other.resume(press, "Evenings", "Night owls", "Move someone in")
  return other
}

test("an edit first keeps the evening that another tab has saved", async context => {
  const tab = await setUp(context, 3)
  const other = await saveOwls(context)
  await comesTo(tab, { shown: 2, notices: 1, saved: 6, kept: [24, 1] })
  await tab.resume(press, "People per car: 2")
  for (const it of [tab, other]) await comesTo(it, { shown: 2, notices: 0, saved: 2, kept: [24, 1, 6] })
})

test("an evening that there's no room to keep stays the saved one", async context => {
  const tab = await setUp(context, 3)
  const other = await saveOwls(context)
  const stored = { saved: 6, kept: [24, 1] }
  await tab.resume(press, "Dismiss")
  await comesTo(tab, { shown: 2, notices: 0, ...stored })
  await tab.resume(addFiller)
  await tab.resume(press, "People per car: 2")
  await comesTo(tab, { shown: 2, notices: 1, ...stored })
  await comesTo(other, { shown: 6, notices: 0, ...stored })
  await other.run(press)
  await comesTo(other, { shown: 6, notices: 0, ...stored })

  await tab.resume(press, "Kept evenings", ...deleting)
  await comesTo(tab, { shown: 2, notices: 0, saved: 2, kept: [1, 6] })
})

test("deleting a kept evening saves the edits that there was no room for", async context => {
  const tab = await setUp(context, 2)
  await tab.resume(press, "Dismiss")
  await comesTo(tab, { shown: 2, notices: 0, saved: 1, kept: [24, 24] })
  await tab.resume(press, "Move someone in", "Split here")
  await comesTo(tab, { shown: 3, notices: 1, saved: 1, kept: [24, 24] })
  await tab.resume(press, "Kept evenings", ...deleting)
  const expected = { shown: 3, notices: 0, saved: 3, kept: [24] }
  await comesTo(tab, expected)
  await tab.run(press)
  await comesTo(tab, expected)
})
