// Runs in the page, before its own script. It records what the page plays, and moves the page's
// clock in step with the sound's, so that a slow machine hears just what a fast one does.
globalThis.studio = (() => {
  const sampleRate = 32768
  const longestSeconds = 12

  // This is a whole number of the blocks in which a browser renders sound.
  const stepSeconds = 1 / 64

  // This is `two_neighbors`, from samples.tests.
  localStorage.setItem("house", JSON.stringify({
    pitches: [55, 60, 62, 64, 65, 67, 69, 71, 72],
    cars: 1,
    residents: [
      { id: 0, name: "Ada", home: 3, schedule: { times: [10, 60, 100, 300], hosts: [5] } },
      { id: 1, name: "Bruno", home: 5, schedule: { times: [20, 90] } },
    ],
  }))

  const realTimeout = setTimeout
  const settle = () => new Promise(resolve => realTimeout(resolve))
  const timers = new Map()
  let lastTimer = 0
  let now = 0
  performance.now = () => now
  window.setTimeout = (run, delay = 0) => {
    timers.set(++lastTimer, { run, due: now + delay })
    return lastTimer
  }
  window.requestAnimationFrame = run => setTimeout(() => run(now))
  window.clearTimeout = window.cancelAnimationFrame = id => timers.delete(id)

  // Like a real one, this context isn't running yet when it's made.
  let context, rendering
  let state = "suspended"
  let isOnCall = false
  window.AudioContext = class extends OfflineAudioContext {
    constructor() {
      super(1, longestSeconds * sampleRate, sampleRate)
      context = this
    }
    get state() { return state }
    async resume() { if (!isOnCall) state = "running" }
  }

  function render() {
    if (rendering) OfflineAudioContext.prototype.resume.call(context)
    else rendering = context.startRendering()
  }

  async function step() {
    if (context && state === "running") {
      const reached = context.suspend(context.currentTime + stepSeconds)
      render()
      await reached
    }

    now += 1000 * stepSeconds
    for (const [id, timer] of [...timers]) {
      if (timer.due <= now && timers.delete(id)) timer.run()
    }
    await settle()
  }

  // Each step returns how many seconds have been recorded.
  const recorded = () => context?.currentTime ?? 0

  async function wait(seconds) {
    for (let waited = 0; waited < seconds; waited += stepSeconds) await step()
    return recorded()
  }

  async function waitFor(selector) {
    for (let waited = 0; !document.querySelector(selector); waited += stepSeconds) {
      if (waited > 5) throw new Error(`the page never showed ${selector}`)
      await step()
    }
    return recorded()
  }

  async function click(selector) {
    await waitFor(selector)
    document.querySelector(selector).click()
    await settle()
    return recorded()
  }

  async function set(label, value) {
    const selector = `[aria-label="${label}"]`
    await waitFor(selector)
    const field = document.querySelector(selector)
    field.value = value
    for (const name of ["input", "change"]) field.dispatchEvent(new Event(name, { bubbles: true }))
    return wait(stepSeconds)
  }

  // A phone call stops the sound's clock but not the page's. The page has to ask for it back.
  async function takeCall(seconds) {
    state = "suspended"
    isOnCall = true
    await wait(seconds)
    isOnCall = false
    return recorded()
  }

  // Ends the recording. Returns a function that says how strong a frequency is, from 0 to 1, in the
  // sixth of a second that begins at `from`.
  async function finish() {
    const end = recorded()
    render()
    const samples = (await rendering).getChannelData(0)
    return (hertz, from) => {
      if (from < 0 || from + 1 / 6 > end) throw new Error(`nothing was recorded at ${from}`)
      const beat = samples.subarray(from * sampleRate, (from + 1 / 6) * sampleRate)
      const turn = 2 * Math.PI * hertz / sampleRate
      const along = wave => beat.reduce((sum, sample, i) => sum + sample * wave(turn * i), 0)
      return 2 * Math.hypot(along(Math.cos), along(Math.sin)) / beat.length
    }
  }

  return { wait, waitFor, click, set, takeCall, finish }
})()

Object.assign(globalThis, { G3: 196.0, E4: 329.6, G4: 392.0, C5: 523.3 })
