#!/usr/bin/env node
// Drags with the mouse's right button, which a page test can't hold down.
import assert from "node:assert/strict"
import { after, test } from "node:test"
import { openSite, press } from "./chromium.mjs"

const site = await openSite(process.env.SITE, "")
after(() => site.close())

// The functions from here to `drag` run in the page.

function saveAdaAlone() {
  const ada = { id: 0, name: "Ada", home: 3, schedule: { times: [60, 300], hosts: [] } }
  const settings = { pitches: Array(9).fill(60), policy: "sweep", rings_in_passing: false }
  const house = { ...settings, residents: [ada], later_movements: [{ start: 60, settings }] }
  localStorage.setItem("house", JSON.stringify(house))
}

function middleOf(selector) {
  const element = document.querySelector(selector)
  element.scrollIntoView({ block: "center" })
  const { x, y, width, height } = element.getBoundingClientRect()
  return { x: x + width / 2, y: y + height / 2 }
}

async function look() {
  await new Promise(done => requestAnimationFrame(() => setTimeout(done)))
  return {
    start: document.querySelector(".start").ariaValueText,
    arrival: document.querySelector(".arrival").dataset.tip.split(" at ")[1],
    clock: document.querySelector(".clock").textContent,
    canUndo: !document.querySelector("[aria-label=Undo]").disabled,
  }
}

// Drags 100 pixels to the right from each of these, and returns what the page then shows.
async function drag(button, selectors) {
  await site.run(saveAdaAlone)

  // Sweep is already chosen, so this only waits for the page.
  await site.run(press, "Sweep")
  for (const selector of selectors) {
    const { x, y } = await site.resume(middleOf, selector)
    await site.mouse({ type: "mousePressed", button, x, y, clickCount: 1 })
    for (const shift of [50, 100]) await site.mouse({ type: "mouseMoved", button, x: x + shift, y })
    await site.mouse({ type: "mouseReleased", button, x: x + 100, y, clickCount: 1 })
  }
  return site.resume(look)
}

const untouched = { start: "7:00", arrival: "7:00", clock: "6:36 pm", canUndo: false }

test("the right button moves no start, no arrival and no clock", async () => {
  assert.deepEqual(await drag("right", [".start", ".arrival", ".ruler"]), untouched)
})

test("the left button moves all three", async () => {
  const shown = await drag("left", [".ruler", ".start", ".arrival"])
  for (const name in untouched) assert.notEqual(shown[name], untouched[name], name)
})
