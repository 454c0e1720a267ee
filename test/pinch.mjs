#!/usr/bin/env node
// A pinch on the bath zooms the page, and changes nothing.
import { deepEqual, ok } from "node:assert/strict"
import { test } from "node:test"
import { openWindows, pixelOf, sleep } from "./support/game.mjs"

async function openPhone(t, save) {
  const [window] = await openWindows(t, 1, { width: 390, height: 800, isPhone: true })
  await window.startFrom(save)
  return window
}

const zoomOf = window => window.run(() => visualViewport.scale)

// Where a finger touches the middle of a tile, however far the page is zoomed.
async function fingerOn(window, x, y, id = 0) {
  const point = pixelOf(await window.bath(), x + 0.5, y + 0.5)
  const [left, top] = await window.run(() => [visualViewport.offsetLeft, visualViewport.offsetTop])
  return { x: point.x - left, y: point.y - top, id }
}

async function tap(window, x, y) {
  await window.touch("Start", await fingerOn(window, x, y))
  await window.touch("End")
  await window.bath()
}

// Puts down one finger and then another, makes the gap between them `times` as wide, and lifts them.
async function pinch(window, first, second, times) {
  const firstZoom = await zoomOf(window)
  await window.touch("Start", first)
  await window.touch("Start", first, second)
  for (let step = 1; step <= 12; step++) {
    // Chromium takes a touch in the page's pixels, which grow as it zooms.
    const growth = (times - 1) * step / 24, shrink = firstZoom / await zoomOf(window)
    const away = (from, other) => ({
      x: (from.x + (from.x - other.x) * growth) * shrink,
      y: (from.y + (from.y - other.y) * growth) * shrink,
      id: from.id,
    })

    await window.touch("Move", away(first, second), away(second, first))
    await sleep(16)
  }

  await window.touch("End")
  await window.bath()
}

test("a pinch zooms in and out and builds nothing, and one finger builds while zoomed", async t => {
  const window = await openPhone(t, { last_level: "regatta" })
  await tap(window, 11, 2)
  await tap(window, 11, 4)
  await window.click("[aria-label=Undo]")
  await pinch(window, await fingerOn(window, 13, 5), await fingerOn(window, 15, 5, 1), 7)
  deepEqual(await window.builtIn("regatta"), [[11, 2]])
  const zoom = await zoomOf(window)
  ok(zoom > 1.5)

  await window.click("[aria-label=Redo]")
  await tap(window, 14, 5)
  deepEqual(await window.builtIn("regatta"), [[11, 2], [11, 4], [14, 5]])

  await pinch(window, await fingerOn(window, 11, 5), await fingerOn(window, 17, 5, 1), 0.1)
  ok(await zoomOf(window) < zoom / 1.5)
  deepEqual(await window.builtIn("regatta"), [[11, 2], [11, 4], [14, 5]])
})

test("while zoomed, a drag that the page gets in one batch builds under the finger", async t => {
  const window = await openPhone(t, { last_level: "regatta" })
  await pinch(window, await fingerOn(window, 13, 5), await fingerOn(window, 15, 5, 1), 7)
  ok(await zoomOf(window) > 1.5)
  const corners = [[13, 4], [15, 4], [15, 6]].map(([x, y]) => fingerOn(window, x, y))
  const touches = (await Promise.all(corners)).map((at, i) => window.touch(i ? "Move" : "Start", at))
  await Promise.all([...touches, window.touch("End")])
  await window.bath()
  deepEqual(await window.builtIn("regatta"), [[13, 4], [14, 4], [15, 4], [15, 5], [15, 6]])
})
