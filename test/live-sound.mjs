#!/usr/bin/env node
// Listens to the built page as it plays, through the real speaker and synthesizer. The function
// that each test gives to `site.run` runs in the page, where it has the names from studio.js.
import assert from "node:assert/strict"
import { readFile } from "node:fs/promises"
import { after, test } from "node:test"
import { openSite } from "./chromium.mjs"

// Chromium ends when its pipe closes, so this leaves nothing running.
setTimeout(() => {
  console.error("Chromium took over five minutes.")
  process.exit(1)
}, 300_000).unref()

const prelude = await readFile(new URL("studio.js", import.meta.url), "utf8")
const site = await openSite(process.env.SITE, prelude)
after(() => site.close())

const assertHeard = level => assert(level > 0.015, `${level} is too faint`)
const assertSilent = level => assert(level < 0.0002, `${level} isn't silent`)

test("the very first note is heard, though the sound has yet to start", async () => {
  assertHeard(await site.run(async () => {
    const tuned = await studio.set("Floor 3 pitch", 72)
    await studio.wait(0.5)
    return (await studio.finish())(C5, tuned)
  }))
})

test("a car chimes as its doors open", async () => {
  const [before, during] = await site.run(async () => {
    await studio.click(".play")
    const opened = await studio.waitFor(".car.open")
    await studio.wait(0.5)
    const strength = await studio.finish()
    return [strength(G3, opened - 1 / 6), strength(G3, opened)]
  })
  assertSilent(before)
  assertHeard(during)
})

test("a window is silent a quarter of a second after it goes dark", async () => {
  const [before, later] = await site.run(async () => {
    await studio.set("Time", 84)
    await studio.click(".play")
    const darkened = await studio.waitFor(".room[data-floor='5']:not(.lit)")
    await studio.wait(0.5)
    const strength = await studio.finish()
    return [strength(G4, darkened - 1 / 6), strength(G4, darkened + 0.25)]
  })
  assertHeard(before)
  assertSilent(later)
})

test("Pause silences the windows, even with a beat on its way, until Play", async () => {
  const [before, during, later] = await site.run(async () => {
    await studio.set("Time", 40)
    await studio.click(".play")
    await studio.waitFor("[aria-valuetext='6:46 pm']")
    const paused = await studio.click(".play")
    await studio.wait(1)
    const resumed = await studio.click(".play")
    await studio.wait(0.5)
    const strength = await studio.finish()
    const chord = from => [strength(E4, from), strength(G4, from)]
    const pause = [paused + 1 / 6, resumed - 1 / 6].flatMap(chord)
    return [chord(paused - 1 / 6), pause, chord(resumed + 0.3)]
  })
  before.forEach(assertHeard)
  during.forEach(assertSilent)
  later.forEach(assertHeard)
})

test("a lit window takes up its floor's new pitch", async () => {
  const [oldPitch, newPitch] = await site.run(async () => {
    await studio.set("Time", 120)
    await studio.click(".play")
    await studio.wait(1)
    const tuned = await studio.set("Floor 3 pitch", 72)
    await studio.wait(0.5)
    const strength = await studio.finish()
    return [strength(E4, tuned + 0.25), strength(C5, tuned + 0.25)]
  })
  assertHeard(newPitch)
  assert(oldPitch < newPitch / 20, `${oldPitch} is left of the old pitch`)
})

test("the sound comes back after a phone call, without the chimes that it missed", async () => {
  const [missedChime, window] = await site.run(async () => {
    await studio.click(".play")
    await studio.wait(0.5)

    // Meanwhile the car stops twice in the lobby, and Ada and Bruno get home.
    const ended = await studio.takeCall(6)
    await studio.wait(1)
    const strength = await studio.finish()
    return [strength(G3, ended + 0.07), strength(E4, ended + 0.5)]
  })
  assertHeard(window)
  assert(missedChime < 0.002, `the lobby rang at ${missedChime}, with no car there`)
})

test("a window that's lit at a loop's end is silent once the clock goes back", async () => {
  const [atEnd, afterTurn, atStart] = await site.run(async () => {
    // The loop is from 7:25, when only Bruno is up, to 8:05, when only Ada is.
    for (const minute of [125, 85]) {
      await studio.set("Time", minute)
      await studio.click(".tools button")
    }
    await studio.click(".loop input")
    await studio.set("Time", 115)
    await studio.click(".play")
    await studio.waitFor("[aria-valuetext='8:04 pm']")
    const turned = await studio.waitFor("[aria-valuetext='7:25 pm']")
    await studio.wait(0.6)
    const strength = await studio.finish()
    return [strength(E4, turned - 1 / 6), strength(E4, turned + 0.25), strength(G4, turned + 0.4)]
  })
  assertHeard(atEnd)
  assert(afterTurn < atEnd / 20, `${afterTurn} is left of the last round`)
  assertHeard(atStart)
})
