#!/usr/bin/env node
// The bath stays put under a held mouse, in windows whose scrollbars take up room.
import { deepEqual } from "node:assert/strict"
import { test } from "node:test"
import { openWindows, pixelOf, sleep } from "./support/game.mjs"

const piece = (kind, x, y, facing = "west") => ({ kind, tile: { x, y }, facing })

// A quay at (17, 7) wins level 8 with these.
const nearlyWon = [
  ...[[7, 9], [7, 11], [8, 1], [8, 10], [9, 0]].map(tile => piece("quay", ...tile)),
  ...[[9, 7], [12, 5], [17, 8], [18, 5]].map(tile => piece("sponge", ...tile)),
  piece("dinghy_jetty", 18, 4, "east"),
  piece("tug_jetty", 10, 9, "east"),
  piece("dinghy_jetty", 20, 6, "south"),
  piece("ferry_jetty", 22, 7, "north"),
]

for (const [width, height] of [[1280, 790], [1366, 768]]) {
  test(`a winning click that slips a pixel places one quay, at ${width} by ${height}`, async t => {
    const [window] = await openWindows(t, 1, { width, height })
    await window.startFrom({ last_level: "regatta", harbors: { regatta: nearlyWon } })
    const bath = await window.bath(), { x, y } = pixelOf(bath, 17.9, 7.5)
    await window.mouse("Pressed", { x, y })
    await sleep(300)
    await window.mouse("Moved", { x, y: y + 1 })
    const held = await window.bath()
    await window.mouse("Released", { x, y: y + 1 })
    deepEqual(await window.score(), [
      "Happy, and on par!",
      "14 pieces used. Par is 20, for a star. Your best is 14.",
    ])
    deepEqual((await window.builtIn("regatta")).slice(13), [[17, 7]])
    deepEqual(held, bath)
  })
}
