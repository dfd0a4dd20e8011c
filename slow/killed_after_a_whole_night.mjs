#!/usr/bin/env node
// A night that's played in real time, and won, outlasts a browser that's killed ten seconds later.
//     stet build && SITE=site/tmp/site slow/killed_after_a_whole_night.mjs
import { sleep, withProfile } from "../test/lib/chromium.mjs"

const goodEvening = [["9:13", 1000], ["9:23", 100], ["9:43", 1000], ["9:53", 100], ["10:00", 100]]

await withProfile(async start => {
  const browser = await start()
  await browser.open()
  await browser.press("Begin the evening")
  for (const [time, length] of goodEvening) {
    await browser.waitFor(".clock", `${time} pm`)
    await browser.hold(() => sleep(length))
  }
  await browser.waitFor(".note h2", "Midnight")
  await browser.press("Creep downstairs")
  await browser.waitFor(".clock", "12:02 am")
  await browser.hold(() => browser.waitFor("#hold small", "The night is over"))
  await sleep(10_000)
  await browser.expectShown(["Cake, in perfect silence", "Night 1: The Kettle, 3 stars, in one go"])
  await browser.kill()

  const restarted = await start()
  await restarted.open()
  await restarted.expectShown(["Night 2: The Cuckoo", "Night 1: The Kettle, 3 stars, in one go"])
})
