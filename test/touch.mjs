#!/usr/bin/env node
// Touches on a phone's screen, and which of them pick a slice.

import { deepEqual, equal, ok } from "node:assert/strict"
import { runTests, sleep } from "./chromium.mjs"

// Each of the frames has the fingers that are down. They're stamped 16 ms apart, so that a busy
// machine can't turn a flick into a drag, or a tap into a long press.
async function touch(phone, frames, start = Date.now()) {
  const send = (type, fingers, step) => phone.send("Input.dispatchTouchEvent", {
    type,
    touchPoints: fingers.map((finger, id) => ({ ...finger, id })),
    timestamp: (start + 16 * step) / 1000,
  })

  for (const [step, fingers] of frames.entries()) {
    await send(fingers.length > (frames[step - 1]?.length ?? 0) ? "touchStart" : "touchMove", fingers, step)
  }

  await send("touchEnd", [], frames.length - 0.5)
}

// The frames of fingers that each move from a point, by so many pixels.
function slide(...moves) {
  return Array.from({ length: 9 }, (_, step) =>
    moves.map(([{ x, y }, right, down]) => ({ x: x + right * step / 8, y: y + down * step / 8 })))
}

// It waits until the next tap can't be the second of a double one.
async function tap(phone, label) {
  await touch(phone, [[await phone.middle(label)]])
  await sleep(600)
  await phone.settle()
}

async function scrollTo(phone, top) {
  await phone.run(top => scrollTo(0, top), top)
  await phone.settle()
}

async function onPhone(open) {
  const phone = await open({ isPhone: true })
  await tap(phone, "Phone")
  return phone
}

const standing = phone => phone.texts("#result h2, .verdict strong, #ledger h2, .bar b")
const untouched = ["Phone", "B wins", "2 slices examined", "p ≤ 0.050"]

// Flicks the page, and stops its glide with a finger on a control. It lands `offset` pixels right of
// the middle, and rolls by `roll` more. On a busy machine it may miss, or come after the glide and
// so be a real tap, and then it's all tried afresh.
async function stopGlide(phone, label, { offset = 0, roll = 0 } = {}) {
  for (let tries = 0; tries < 20; tries++) {
    await scrollTo(phone, 0)
    const { x, y } = await phone.middle(label)
    await touch(phone, slide([{ x: 200, y: 600 }, 0, -200]))
    const scrolled = await phone.run(async () => {
      const heard = window.heard = {}
      onpointerdown = event => heard.landedOn = event.target.closest("button")?.ariaLabel
      onclick = () => heard.isClick = true
      for (let frame = 0; frame < 3; frame++) await new Promise(requestAnimationFrame)
      return scrollY
    })

    const landing = { x: x + offset, y: y - scrolled - 30 }
    await touch(phone, roll === 0 ? [[landing]] : slide([landing, roll, 0]))
    await phone.settle()
    const heard = await phone.run(() => window.heard)
    if (heard.landedOn === label && !heard.isClick) return

    await phone.run(() => localStorage.clear())
    await phone.reload()
    await scrollTo(phone, 0)
    await tap(phone, "Phone")
  }

  throw Error(`no finger stopped the page on ${label}`)
}

// The taps are 100 ms apart, and the page hears the second `lag` ms late. Gives what it landed on.
async function doubleTapClose(phone, lag) {
  const close = await phone.middle("Close"), start = Date.now()
  await touch(phone, [[close]], start)
  await phone.until(() => document.querySelector("dialog") === null)
  await sleep(lag)
  await touch(phone, [[close]], start + 100)
  await phone.settle()
  return phone.run(({ x, y }) => document.elementFromPoint(x, y).closest("button").ariaLabel, close)
}

await runTests({
  async "a finger that stops the page on a month picks nothing, and a tap or a drag then does"(open) {
    const phone = await onPhone(open)
    await stopGlide(phone, "Jun")
    deepEqual(await standing(phone), untouched)

    await tap(phone, "Jun")
    deepEqual(await phone.texts("#result h2, #ledger h2, .bar b"), ["Phone · Signed up Jun", "3 slices examined", "p ≤ 0.017"])

    const [from, to] = [await phone.middle("Mar"), await phone.middle("Jun")]
    await touch(phone, slide([from, to.x - from.x, 0]))
    await phone.settle()
    deepEqual(await phone.texts("#result h2, #ledger h2"), ["Phone · Signed up Mar–Jun", "4 slices examined"])
  },

  async "a finger that stops the page picks nothing, though it rolls onto the next month"(open) {
    const phone = await onPhone(open)
    for (const [month, offset, roll] of [["Jan", 10, 6], ["Apr", -10, -14], ["Aug", 0, 12], ["Dec", -11, -5]]) {
      await stopGlide(phone, month, { offset, roll })
      deepEqual(await standing(phone), untouched)
    }
  },

  async "a scroll or a pinch picks nothing, whichever chart it starts on"(open) {
    const phone = await onPhone(open)
    for (const label of ["Tablet", "Include Japan", "Feb", "Sep", "Hurried", "Slice 1"]) {
      const gestures = [
        at => slide([at, 0, -60]),
        at => slide([at, 25, 90]),
        at => slide([at, -10, -30], [{ x: at.x + 40, y: at.y + 20 }, 30, 40]),
      ]

      for (const gesture of gestures) {
        await phone.send("Emulation.setPageScaleFactor", { pageScaleFactor: 1 })
        await scrollTo(phone, 0)
        await scrollTo(phone, (await phone.middle(label)).y - 400)
        await touch(phone, gesture(await phone.middle(label)))
        await phone.settle()
        deepEqual([label, ...await standing(phone)], [label, ...untouched])
      }
    }
  },

  async "a pinch on the months zooms, and picks nothing"(open) {
    const phone = await onPhone(open)
    await scrollTo(phone, 290)
    await touch(phone, slide([await phone.middle("Jun"), -80, 0], [await phone.middle("Aug"), 80, 0]))
    await phone.settle()
    deepEqual(await standing(phone), untouched)
    ok(await phone.run(() => visualViewport.scale) > 1.5, "the page has zoomed")
  },

  async "a double tap on a dialog's Close doesn't pick the month under it"(open) {
    const phone = await onPhone(open)
    await scrollTo(phone, 290)
    await tap(phone, "Reveal the truth")
    equal(await doubleTapClose(phone, 0), "Nov")
    deepEqual(await standing(phone), untouched)
  },

  async "nor does it pick from any chart, on a phone that's slow to hear the second tap"(open) {
    const phone = await onPhone(open)
    for (const label of ["Nov", "Japan", "Hurried"]) {
      await scrollTo(phone, 0)
      await tap(phone, "Reveal the truth")
      const [target, close] = [await phone.middle(label), await phone.middle("Close")]
      await scrollTo(phone, target.y - close.y)
      equal(await doubleTapClose(phone, 700), label)
      deepEqual(await standing(phone), untouched)
    }

    await tap(phone, "Hurried")
    deepEqual(await phone.texts("#result h2"), ["Phone · Hurried"])
  },
})
