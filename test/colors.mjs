#!/usr/bin/env node
// Reads the colors that the built page paints, which a page test can't see.
import assert from "node:assert/strict"
import { after, test } from "node:test"
import { openSite } from "./chromium.mjs"

const site = await openSite(process.env.SITE, "")
after(() => site.close())

test("the list of every note has no black or grey surface or line", async () => {
  const painted = await site.run(async () => {
    const find = async selector => {
      while (!document.querySelector(selector)) await new Promise(requestAnimationFrame)
      return document.querySelector(selector)
    }
    const list = await find("[aria-label='Every note']")
    list.querySelector("button").click()
    await find("tbody td")
    return [...list.querySelectorAll("*")].map(it => getComputedStyle(it)).flatMap(style =>
      style.borderBottomWidth === "0px"
        ? [style.backgroundColor]
        : [style.backgroundColor, style.borderBottomColor])
  })

  const [clear, lamplight] = ["rgba(0, 0, 0, 0)", "rgb(245, 200, 119)"]
  const colors = [...new Set(painted)].filter(color => color !== clear && color !== lamplight)
  assert(colors.length > 0)
  for (const color of colors) {
    const [red, , blue] = color.match(/[\d.]+/g).map(Number)
    assert(blue > 1.3 * red, `${color} isn't a shade of navy`)
  }
})
