#!/usr/bin/env node
// Fills Chromium's real storage with the largest evenings. Unlike a page test's full storage, this
// one takes a save that's smaller than the last, so deleting an evening can make room.
import assert from "node:assert/strict"
import { after, test } from "node:test"
import { openSite, press } from "./chromium.mjs"

const site = await openSite(process.env.SITE, "")
after(() => site.close())

// This runs in the page, and returns how many evenings it has kept.
function keepLargestEvenings() {
  const largestHouse = take => ({
    pitches: Array(9).fill(60),
    residents: Array.from({ length: 24 }, (_, id) => ({
      id,
      name: `${take}`.padStart(96, "x"),
      home: 1 + id % 8,
      schedule: {
        times: Array.from({ length: 72 }, (_, at) => 5 * at),
        hosts: Array.from({ length: 35 }, (_, at) => 1 + (id + 1 + at % 7) % 8),
      },
    })),
    policy: "oldest",
    cars: 3,
    capacity: 2,
    rings_in_passing: true,
  })

  localStorage.setItem("house", JSON.stringify(largestHouse("mine")))
  const shelf = Array.from({ length: 500 }, (_, take) => JSON.stringify(largestHouse(take)))
  for (;; shelf.pop()) {
    try {
      localStorage.setItem("shelf", `[${shelf}]`)
      return shelf.length
    } catch (error) {
      if (error.name !== "QuotaExceededError") throw error
    }
  }
}

test("full storage asks first, and deleting evenings makes room to keep mine", async context => {
  const count = await site.run(keepLargestEvenings)
  const times = await site.run(
    press,
    "Surprise me", "Keep mine", "Kept evenings", "Delete", "Delete it", "Delete", "Delete it",
    "Done", "Sweep", "Oldest call", "Surprise me",
  )
  const kept = await site.resume(() => JSON.parse(localStorage.getItem("shelf"))
    .map(it => it.residents[0].name.replaceAll("x", "")))

  context.diagnostic(`${count} evenings: ${times.join(", ")}`)
  assert.deepEqual(kept, [...Array.from({ length: count - 2 }, (_, at) => `${at + 2}`), "mine"])
})
