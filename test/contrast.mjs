#!/usr/bin/env node
// A contrast theme replaces the page's colors and drops its fills, so this reads the pixels back.
import assert from "node:assert/strict"
import { globSync, readFileSync } from "node:fs"
import { test } from "node:test"
import { withProfile } from "./lib/chromium.mjs"
import { feed, goodEvening, keptNight, tap } from "./lib/nights.mjs"

const backgrounds = { light: [255, 255, 255], dark: [0, 0, 0] }

function luminance(color) {
  const [red, green, blue] =
    color.map(byte => byte / 255).map(part => part <= 0.04045 ? part / 12.92 : ((part + 0.055) / 1.055) ** 2.4)
  return 0.2126 * red + 0.7152 * green + 0.0722 * blue
}

// WCAG asks for three to one between a graphic and what's beside it.
function contrasts(one, other) {
  const [darker, lighter] = [luminance(one), luminance(other)].sort((a, b) => a - b)
  return (lighter + 0.05) / (darker + 0.05) >= 3
}

function inBothThemes(name, steps) {
  test(name, { concurrency: true }, t => Promise.all(Object.keys(backgrounds).map(theme =>
    t.test(theme, () => withProfile(async start => {
      const browser = await start()
      await browser.forceColors(theme)

      // The share of an element, or of a part of its width, that stands out from the background.
      async function ink(selector, from = 0, to = 1) {
        const box = await browser.box(selector)
        const pixels = await browser.pixels({ ...box, x: box.x + from * box.width, width: (to - from) * box.width })
        return pixels.filter(pixel => contrasts(pixel, backgrounds[theme])).length / pixels.length
      }

      await steps({ browser, theme, ink })
    })))))
}

inBothThemes("the stars, the hand, the baby's meter and the bars can be read", async ({ browser, ink }) => {
  await browser.open({
    progress: `{"stars":{"full_house":1}}`,
    night: keptNight("kettle", [tap(2), tap(5), tap(8)], 11),
  })
  const star = (night, number) => ink(`nav button:nth-of-type(${night}) .pips`, (number - 1) / 3, number / 3)
  const won = await star(6, 1)
  assert(await star(6, 2) < won / 2)
  for (const night of [1, 2, 3, 4, 5]) assert(await star(night, 2) < won / 2, `night ${night} shows a star`)

  // It's 9:11, and the kettle boils at 9:12.
  assert(await ink(".strip", 11 / 60 - 0.001, 11 / 60 + 0.001) > 0.9)
  assert(await ink(".strip", 9 / 60, 10 / 60) < 0.1)
  assert(await ink(".track", 0.05, 0.44) > 0.9 && await ink(".track", 0.52, 0.95) < 0.2)
  assert(await ink(".sound-fridge .well") > 0.9 && await ink(".sound-kettle .well") < 0.15)
})

inBothThemes("the leaves that are left can be counted, and the button fills", async ({ browser, ink }) => {
  await browser.open({ night: keptNight("full_house", [feed(11), feed(37)], 40) })
  const leaves = []
  for (let i = 1; i <= 14; i++) leaves.push(await ink(`.leaves > :nth-child(${i})`))
  assert(Math.min(...leaves.slice(0, 6)) > 2 * Math.max(...leaves.slice(6)), `${leaves}`)

  // A hold is too quick to take pictures of. That it sets this figure is in panels/controls.tests.
  await browser.press("Carry on")
  const fills = []
  for (const percent of [0, 25, 50, 75, 100]) {
    await browser.run(percent => document.querySelector("#hold").style.setProperty("--filled", `${percent}%`), percent)
    fills.push(await ink("#hold"))
  }
  assert(fills.slice(1).every((fill, i) => fill > fills[i] + 0.1), `${fills}`)
})

// Every class that a view switches on and off.
const switches = globSync("site/src/**/*.stet")
  .flatMap(file => [...readFileSync(file, "utf8").matchAll(/class\.([\w-]+)=/g)].map(match => match[1]))

// This runs in the page, in its own colors. It finds one of each kind of element that has a fill or a
// switch. Each such cue gets a function that shows it, takes it away, or leaves it as it was.
function findCues(switches) {
  window.cues = new Map()
  for (const element of document.querySelectorAll("main :not(svg, svg *)")) {
    const { width, height, top, bottom } = element.getBoundingClientRect()
    const isMeantToBeFaint = element.closest(":disabled, [aria-disabled=true], .abed, .column:has(.deaf), .later")
    if (width < 1 || height < 1 || top < 0 || bottom > innerHeight || isMeantToBeFaint) continue
    const kind = [...element.classList].filter(name => !/^(sound|kind)-/.test(name)).join(".") || element.localName
    const add = (cue, set) => cues.has(`${kind}: ${cue}`) || cues.set(`${kind}: ${cue}`, { element, set })
    for (const name of switches.filter(name => element.classList.contains(name))) {
      add(name, state => element.classList.toggle(name, state !== "off"))
    }
    for (const name of ["aria-current", "aria-pressed"]) {
      const value = element.getAttribute(name) ?? "false"
      if (value !== "false") add(name, state => element.setAttribute(name, state === "off" ? "false" : value))
    }

    // A shape has to show without the words and pictures in it.
    const { backgroundColor, backgroundImage } = getComputedStyle(element)
    if (backgroundColor === "rgba(0, 0, 0, 0)" && backgroundImage === "none") continue
    add("its shape", state => {
      element.style.visibility = state === "off" ? "hidden" : ""
      element.style.webkitTextFillColor = state === "as it was" ? "" : "transparent"
      for (const child of element.children) child.style.visibility = state === "as it was" ? "" : "hidden"
    })
  }
  return [...cues.keys()]
}

// The cues that change more than a speck, by this measure of two pixels.
async function cuesThatShow(browser, cues, differ) {
  const showing = []
  for (const cue of cues) {
    const set = state => browser.run((cue, state) => void cues.get(cue).set(state), cue, state)
    const box = await browser.run(cue => cues.get(cue).element.getBoundingClientRect().toJSON(), cue)
    const around = { x: box.x - 4, y: box.y - 4, width: box.width + 8, height: box.height + 8 }
    await set("on")
    const on = await browser.pixels(around)
    await set("off")
    const off = await browser.pixels(around)
    await set("as it was")
    if (on.filter((pixel, i) => differ(pixel, off[i])).length >= 8) showing.push(cue)
  }
  return showing
}

async function lostCues(browser, theme) {
  await browser.forceColors(null)
  const cues = await cuesThatShow(browser, await browser.run(findCues, switches), (one, other) => `${one}` !== `${other}`)
  assert(cues.length > 10)
  await browser.forceColors(theme)
  const kept = await cuesThatShow(browser, cues, contrasts)
  return cues.filter(cue => !kept.includes(cue))
}

const noisyEvening = [tap(0), tap(4), tap(8), ...goodEvening]

const screens = {
  "in mid-squeal": browser => browser.open({
    progress: `{"stars":{"kettle":2}}`,
    night: keptNight("cuckoo", [feed(9), tap(14), tap(17), tap(21)], 23),
  }),
  "looking back": async browser => {
    await browser.open({ night: keptNight("full_house", [feed(11), tap(20), feed(37)], 66) })
    await browser.press("Look back")
    await browser.press("Visit at 9:37")
  },
  "after a win": async browser => {
    await browser.open({ night: keptNight("kettle", noisyEvening, 180) })
    await browser.press("Mute")
    await browser.press("Carry on")
    await browser.hold(() => browser.waitFor(".note h2", "Cake, in perfect silence"))
  },
}

inBothThemes("whatever a fill or a switch shows in the page's own colors still shows", async ({ browser, theme }) => {
  const lost = []
  for (const [screen, open] of Object.entries(screens)) {
    await open(browser)
    lost.push(...(await lostCues(browser, theme)).map(cue => `${screen}, ${cue}`))
  }
  assert.deepEqual(lost, [])

  // Only its color says which sound a curve is.
  for (const sound of ["fridge", "kettle"]) {
    const stroke = await browser.run(sound => getComputedStyle(document.querySelector(`.curve.sound-${sound}`)).stroke, sound)
    for (const place of [".curves svg", `.as-legend .sound-${sound}`]) {
      const pixels = await browser.pixels(await browser.box(place))
      assert(pixels.some(pixel => `rgb(${pixel.join(", ")})` === stroke), `${place} lacks the ${sound}'s color`)
    }
  }
})
