#!/usr/bin/env node
// What can be seen with the system's forced colors on, judged by the pixels on the screen.

import { deepEqual, ok } from "node:assert/strict"
import { runTests } from "./chromium.mjs"

// These are WCAG's least contrasts, for a shape and for words.
const seen = 3, read = 4.5

const contrast = (a, b) => (Math.max(a, b) + 0.05) / (Math.min(a, b) + 0.05)

// The luminance of each pixel in each box, row by row.
async function pixelsIn(page, boxes) {
  const { data } = await page.send("Page.captureScreenshot")
  return page.run(async (data, boxes) => {
    const picture = await createImageBitmap(new Blob([Uint8Array.from(atob(data), it => it.charCodeAt(0))]))
    const pen = new OffscreenCanvas(picture.width, picture.height).getContext("2d")
    pen.drawImage(picture, 0, 0)
    const linear = byte => byte <= 10 ? byte / 3294.6 : ((byte / 255 + 0.055) / 1.055) ** 2.4
    return boxes.map(({ x, y, width, height }) => {
      const [left, top] = [Math.round(x), Math.round(y)]
      const bytes = pen.getImageData(left, top, Math.round(x + width) - left, Math.round(y + height) - top).data
      return Array.from({ length: bytes.length / 4 }, (_, at) =>
        0.2126 * linear(bytes[4 * at]) + 0.7152 * linear(bytes[4 * at + 1]) + 0.0722 * linear(bytes[4 * at + 2]))
    })
  }, data, boxes)
}

async function boxesOf(page, selector) {
  const boxes = await page.run(
    selector => [...document.querySelectorAll(selector)].map(it => it.getBoundingClientRect().toJSON()),
    selector.replace("::before", ""),
  )

  ok(boxes.length > 0, `there's a ${selector}`)
  return boxes.filter(box => box.width >= 1 && box.height >= 1)
}

function commonest(pixels) {
  return [...Map.groupBy(pixels, it => it).values()].sort((a, b) => b.length - a.length)[0][0]
}

// The main color of each match.
async function colorsOf(page, selector) {
  return (await pixelsIn(page, await boxesOf(page, selector))).map(commonest)
}

// A shape can be seen if hiding it makes a clear difference.
async function findFaint(page, selectors) {
  const faint = []
  const restyle = css => page.run(css => {
    document.adoptedStyleSheets = [new CSSStyleSheet()]
    document.adoptedStyleSheets[0].replaceSync(css)
  }, css)

  for (const selector of selectors) {
    const boxes = await boxesOf(page, selector)
    const shown = await pixelsIn(page, boxes)
    await restyle(`${selector} { visibility: hidden } ${selector} > * { visibility: visible }`)
    const hidden = await pixelsIn(page, boxes)
    await restyle("")
    const stands = (pixels, box) => pixels.some((pixel, at) => contrast(pixel, hidden[box][at]) >= seen)
    if (!shown.every(stands)) faint.push(selector)
  }

  return faint
}

// Words can be read if they stand out from the main color behind them.
async function findUnreadable(page, selector) {
  const lines = await page.run(selector => [...document.querySelectorAll(selector)]
    .filter(it => it.checkVisibility())
    .flatMap(it => [...it.childNodes].filter(node => node instanceof Text && /\w\w/.test(node.data)))
    .map(node => {
      const range = new Range()
      range.selectNode(node)
      const { x, y, width, height } = range.getClientRects()[0]
      return { words: node.data, x: x + 1, y: y + 2, width: width - 2, height: height - 4 }
    }), selector)

  ok(lines.length > 0, `there are words in ${selector}`)
  const stands = (await pixelsIn(page, lines)).map(pixels => {
    const behind = commonest(pixels)
    return pixels.some(pixel => contrast(pixel, behind) >= read)
  })

  return lines.filter((_, at) => !stands[at]).map(line => line.words)
}

// The reload clears away any toast or tooltip.
async function forceColors(page, theme) {
  await page.send("Input.dispatchMouseEvent", { type: "mouseMoved", x: 0, y: 0 })
  await page.send("Emulation.setEmulatedMedia", {
    features: [{ name: "forced-colors", value: "active" }, { name: "prefers-color-scheme", value: theme }],
  })

  await page.reload()
  await page.settle()
}

async function chartsCanBeSeen(open, theme) {
  const page = await open()
  await page.click("Phone")
  await page.drag("Mar", "Jun")
  await forceColors(page, theme)

  const shapes = [
    ".pair .version-a", ".pair .version-b", ".swatch::before", ".legend i",
    ".plot .alone", ".gauge", ".fair", ".needle", ".day", ".band",
  ]

  deepEqual(await findFaint(page, shapes), [])
  deepEqual(await findUnreadable(page, ".filters button *, .row-link"), [])

  const [a, b] = [await colorsOf(page, ".pair .version-a"), await colorsOf(page, ".pair .version-b")]
  ok(a.length === 25 && a.every((color, at) => contrast(color, b[at]) >= seen), "A's bars differ from B's")

  const labels = ".filters :is(.name, .month)"
  const [names, colors] = [await page.texts(labels), await colorsOf(page, labels)]
  const picked = names.filter((_, at) => contrast(colors[at], colors[names.indexOf("Desktop")]) >= seen)
  deepEqual(picked, ["Phone", "Mar", "Apr", "May", "Jun"])
}

// A selector for each kind of thing that has a background and no words, and so is drawn for its shape.
function findShapes() {
  const isPainted = style => style.backgroundImage !== "none" || !style.backgroundColor.endsWith(", 0)")
  const shapes = [...document.querySelectorAll("main [class]:not(button.plain:not(:empty))")].flatMap(element => {
    const selector = [element.localName, ...element.classList].join(".")
    if (isPainted(getComputedStyle(element, "::before"))) return [`${selector}::before`]
    return element.textContent === "" && isPainted(getComputedStyle(element)) ? [selector] : []
  })

  return [...new Set(shapes)]
}

async function nothingIsLost(open, theme, link, clicks) {
  const page = await open({ link })
  for (const label of clicks) await page.click(label)
  await page.reload()
  const shapes = await page.run(findShapes)
  ok(shapes.length > 10, "the page's shapes were found")

  await forceColors(page, theme)
  deepEqual(await findFaint(page, shapes), [])
  deepEqual(await findUnreadable(page, "main :not(:disabled)"), [])
}

const retested = "#0000100001000010000300004000020000000003000fj000fg00003000fge50567dd"

await runTests({
  "the charts can be seen in light forced colors": open => chartsCanBeSeen(open, "light"),
  "the charts can be seen in dark forced colors": open => chartsCanBeSeen(open, "dark"),
  "a retested run loses no shape or word in light forced colors": open => nothingIsLost(open, "light", retested, ["May", "Jun"]),
  "a fading or biased one loses none in dark forced colors": open =>
    nothingIsLost(open, "dark", "", ["Countdown timer", "Japan", "Tablet", "Oct", "Hurried"]),
})
