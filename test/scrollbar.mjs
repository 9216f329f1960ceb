#!/usr/bin/env node
// Undo and Redo stay where they are when the record makes the page too long for its window. Stet's
// page tests have no scrollbars, which then take some of the desk's width.
import assert from "node:assert/strict"
import { withTab } from "./chromium.mjs"

await withTab(async tab => {
  const overflow = () => tab.run(() => document.body.scrollHeight - innerHeight)
  const places = async () => [(await tab.box("Undo")).x, (await tab.box("Redo")).x]

  for (const width of [500, 900]) {
    await tab.resize(width, 400)
    await tab.open("/?case=8")
    await tab.resize(width, 400 + await overflow() + 60)
    assert.equal(await overflow(), 0)
    const before = await places()
    for (const challenger of ["Re Finders", "Re Quills", "Re Parrots", "Re Disguises"]) {
      await tab.click(challenger)
      await tab.click("Re Polly")
      assert.deepEqual(await places(), before, `Undo or Redo moved, at ${width} px`)
    }

    assert(await overflow() > 0)
  }
})
