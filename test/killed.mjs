#!/usr/bin/env node
// Chromium writes localStorage to disk five seconds after the first save, and then only once a
// minute. So each of these plays for longer than that, ends the night, and kills the browser.
import { test } from "node:test"
import { sleep, withProfile } from "./lib/chromium.mjs"
import { goodEvening, keptNight } from "./lib/nights.mjs"

const secondNight = "Night 2: The Cuckoo, 2 stars, in one go"

const endings = {
  "a win": {
    end: browser => browser.hold(() => browser.waitFor("#hold small", "The night is over")),
    opening: ["Night 3: Mind the Gap", "Night 1: The Kettle, 3 stars, in one go", secondNight],
  },
  "a lost raid": {
    end: browser => browser.hold(() => sleep(100)),
    opening: ["Night 1: The Kettle", secondNight],
  },
  "choosing another night": {
    end: browser => browser.press("Night 4"),
    opening: ["Night 1: The Kettle", secondNight],
  },
}

test("a browser that's killed keeps every star, and no night that's over", { concurrency: true }, t =>
  Promise.all(Object.entries(endings).map(([name, { end, opening }]) =>
    t.test(`ten seconds after ${name}`, () => withProfile(async start => {
      const browser = await start()
      await browser.open({ progress: `{"stars":{"cuckoo":2}}`, night: keptNight("kettle", goodEvening, 180) })
      await browser.press("Carry on")
      await sleep(7000)
      await end(browser)
      await sleep(10_000)
      await browser.kill()

      const restarted = await start()
      await restarted.open()
      await restarted.expectShown(opening)
    })))))
