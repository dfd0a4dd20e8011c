#!/usr/bin/env node
// A contrast theme replaces the page's colors and drops its fills, so this reads the pixels back.
import assert from "node:assert/strict"
import { test } from "node:test"
import { withProfile } from "./lib/chromium.mjs"
import { feed, keptNight, tap } from "./lib/nights.mjs"

const backgrounds = { light: [255, 255, 255], dark: [0, 0, 0] }

function luminance(color) {
  const [red, green, blue] =
    color.map(byte => byte / 255).map(part => part <= 0.04045 ? part / 12.92 : ((part + 0.055) / 1.055) ** 2.4)
  return 0.2126 * red + 0.7152 * green + 0.0722 * blue
}

// WCAG asks for three to one between a graphic and what's beside it.
function contrasts(one, other) {
  const [darker, lighter] = [luminance(one), luminance(other)].sort((a, b) => a - b)
  return (lighter + 0.05) / (darker + 0.05) >= 3
}

function inBothThemes(name, steps) {
  test(name, { concurrency: true }, t => Promise.all(Object.keys(backgrounds).map(theme =>
    t.test(theme, () => withProfile(async start => {
      const browser = await start()
      await browser.forceColors(theme)

      // The share of an element, or of a part of its width, that stands out from the background.
      async function ink(selector, from = 0, to = 1) {
        const box = await browser.box(selector)
        const pixels = await browser.pixels({ ...box, x: box.x + from * box.width, width: (to - from) * box.width })
        return pixels.filter(pixel => contrasts(pixel, backgrounds[theme])).length / pixels.length
      }

      await steps({ browser, theme, ink })
    })))))
}

inBothThemes("the stars, the hand, the baby's meter and the bars can be read", async ({ browser, ink }) => {
  await browser.open({
    progress: `{"stars":{"full_house":1}}`,
    night: keptNight("kettle", [tap(2), tap(5), tap(8)], 11),
  })
  const star = (night, number) => ink(`nav button:nth-of-type(${night}) .pips > :nth-child(${number})`, 0.2, 0.8)
  const won = await star(6, 1)
  assert(await star(6, 2) < won / 2)
  for (const night of [1, 2, 3, 4, 5]) assert(await star(night, 2) < won / 2, `night ${night} shows a star`)

  // It's 9:11, and the kettle boils at 9:12.
  assert(await ink(".strip", 11 / 60 - 0.001, 11 / 60 + 0.001) > 0.9)
  assert(await ink(".strip", 9 / 60, 10 / 60) < 0.1)
  assert(await ink(".track", 0.05, 0.44) > 0.9 && await ink(".track", 0.52, 0.95) < 0.2)
  assert(await ink(".sound-fridge .well") > 0.9 && await ink(".sound-kettle .well") < 0.15)
})

inBothThemes("the leaves that are left can be counted, and the button fills", async ({ browser, ink }) => {
  await browser.open({ night: keptNight("full_house", [feed(11), feed(37)], 40) })
  const leaves = []
  for (let i = 1; i <= 14; i++) leaves.push(await ink(`.leaves > :nth-child(${i})`))
  assert(Math.min(...leaves.slice(0, 6)) > 2 * Math.max(...leaves.slice(6)), `${leaves}`)

  // A hold is too quick to take pictures of. That it sets this figure is in readings.tests.
  await browser.press("Carry on")
  const fills = []
  for (const percent of [0, 25, 50, 75, 100]) {
    await browser.run(percent => document.querySelector("#hold").style.setProperty("--filled", `${percent}%`), percent)
    fills.push(await ink("#hold"))
  }
  assert(fills.slice(1).every((fill, i) => fill > fills[i] + 0.1), `${fills}`)
})
