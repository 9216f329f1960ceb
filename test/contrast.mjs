#!/usr/bin/env node
// The knobs can be seen in high contrast. Stet's page tests can't force the colors, or read the screen.
import assert from "node:assert/strict"
import { withTab } from "./chromium.mjs"

// As WCAG reckons it. It asks for a ratio of 3 for the parts of a control.
function contrast(...colors) {
  const [first, second] = colors.map(color => {
    const [r, g, b] = color.map(it => it / 255).map(it => it <= 0.04045 ? it / 12.92 : ((it + 0.055) / 1.055) ** 2.4)
    return 0.2126 * r + 0.7152 * g + 0.0722 * b + 0.05
  })
  return Math.max(first / second, second / first)
}

// The outline of the smallest knob has about this many pixels.
const enoughPixels = 30

function expectToDiffer(first, second, message) {
  const count = first.filter((color, at) => contrast(color, second[at]) >= 3).length
  assert(count >= enoughPixels, `${message}: ${count} pixels stand out`)
}

// Compares the knob with what's there when it's hidden.
async function expectToShow(tab, knob) {
  const box = await tab.box(knob)
  const setVisibility = value => tab.run((knob, value) => {
    document.querySelector(`[aria-label="${knob}"]`).style.visibility = value
  }, knob, value)

  const shown = await tab.pixels(box)
  await setVisibility("hidden")
  expectToDiffer(shown, await tab.pixels(box), `"${knob}" doesn't show`)
  await setVisibility("")
}

// The pointer stays on the knob, so that its swelling under the mouse doesn't count.
async function expectToLookHeld(tab, knob) {
  await tab.hover(knob)
  const box = await tab.box(knob)
  const loose = await tab.pixels(box)
  await tab.click(knob)
  expectToDiffer(loose, await tab.pixels(box), `"${knob}" doesn't look held`)
  await expectToShow(tab, knob)
  await tab.click(knob)
}

const knobsOf = tab => tab.run(() => [...document.querySelectorAll(".knob")].map(knob => knob.ariaLabel))

await withTab(async tab => {
  for (const theme of ["light", "dark"]) {
    const features = [{ name: "forced-colors", value: "active" }, { name: "prefers-color-scheme", value: theme }]
    await tab.send("Emulation.setEmulatedMedia", { features })
    for (const width of [320, 1280]) {
      await tab.resize(width, 800)
      await tab.open("/?case=2")
      await expectToShow(tab, "Redirect: Beak v. Board challenges Re Brims")
      await expectToShow(tab, "Redirect: Re Anatomy challenges Beak v. Board")
      await tab.click("Re Neck Tax")
      await tab.click("Re Brims")
      await expectToShow(tab, "Redirect: Re Neck Tax challenges Re Brims")
      for (const knob of await knobsOf(tab)) await expectToLookHeld(tab, knob)

      // This has the most crowded chart.
      await tab.open("/?case=10")
      for (const knob of await knobsOf(tab)) await expectToShow(tab, knob)
    }
  }
})
