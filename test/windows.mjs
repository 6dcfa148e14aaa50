#!/usr/bin/env node
// Two windows that really run at the same time, and share the browser's storage.

import { deepEqual } from "node:assert/strict"
import { runTests, sleep } from "./chromium.mjs"

const link = "#0000100001000010000300004000020000000003000fj000fg00003000fge50567dd"

// The hunt takes `lag` milliseconds to save what it has read, which widens the gap that a link's
// save may fall into.
async function openDuringHunt(open, lag, delay) {
  const hunter = await open()
  for (let run = 1; run < 4; run++) await hunter.click("New visitors")
  await hunter.run(lag => {
    const save = Storage.prototype.setItem
    Storage.prototype.setItem = function (key, text) {
      for (const start = Date.now(); Date.now() < start + lag;);
      save.call(this, key, text)
    }

    const shown = window.shown = new Set()
    new MutationObserver(() => {
      if (document.querySelector("[aria-selected=true]").textContent !== "Green button") return
      shown.add(document.querySelector("#result h2").textContent)
    }).observe(document.body, { subtree: true, childList: true, characterData: true })
  }, lag)

  await hunter.click("Hunt for a win")
  await sleep(delay)
  const reader = await open({ link })
  await hunter.until(() => document.querySelector(".brief .primary").textContent === "Hunt for a win")
  await sleep(1000 + lag)

  for (const isReloaded of [false, true]) {
    if (isReloaded) await reader.reload()
    deepEqual(
      await reader.texts("[aria-selected=true], #result h2, #ledger h2, .trials .tag"),
      ["Roomy layout", "USA", "4 slices examined", "B confirmed", "B confirmed"],
    )
  }

  const shown = await hunter.run(() => [...window.shown])
  await reader.click("Green button")
  await hunter.until(() => document.querySelector("[aria-selected=true]").textContent === "Green button")
  const listed = await hunter.texts(".slices .row-link")
  deepEqual(shown.filter(name => !listed.includes(name)), [])
}

const timings = [[0, 0], [0, 300], [400, 0], [400, 200], [400, 400], [400, 600]]
await runTests(Object.fromEntries(timings.map(([lag, delay]) => [
  `a link wins over a hunt that began ${delay} ms before, and takes ${lag} ms to save`,
  open => openDuringHunt(open, lag, delay),
])))
