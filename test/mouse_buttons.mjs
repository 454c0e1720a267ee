#!/usr/bin/env node
// Drags with the middle and the right button of a mouse.
import { deepEqual } from "node:assert/strict"
import { test } from "node:test"
import { openWindows, pixelOf } from "./support/game.mjs"

async function openLaptop(t, save) {
  const [window] = await openWindows(t, 1, { width: 1280, height: 900 })
  await window.startFrom(save)
  return window
}

async function drag(window, button, tiles) {
  const bath = await window.bath(), points = tiles.map(([x, y]) => pixelOf(bath, x + 0.5, y + 0.5))
  for (const [i, point] of points.entries()) await window.mouse(i ? "Moved" : "Pressed", point, button)
  await window.mouse("Released", points.at(-1), button)
  await window.bath()
}

const inHand = window => window.texts(".tool[aria-pressed=true]")
const showsWaveMap = window => window.run(() => document.querySelector(".options input").checked)

test("the middle button does nothing, and the right lifts all but fixtures, as one move", async t => {
  const window = await openLaptop(t, {}), wall = [0, 1, 2, 3].map(y => [10, y])
  await drag(window, "middle", [[10, 0], [10, 3]])
  deepEqual(await inHand(window), ["Quay 12 left"])
  await drag(window, "left", [[10, 0], [10, 3]])
  deepEqual(await window.builtIn("first-berth"), wall)

  await drag(window, "right", [[10, 1], [14, 1], [14, 2], [10, 2]])
  deepEqual(await window.builtIn("first-berth"), [[10, 0], [10, 3]])
  deepEqual(await window.texts(".toast"), [])
  deepEqual(await inHand(window), ["Quay 10 left"])
  await window.click("[aria-label=Undo]")
  deepEqual(await window.builtIn("first-berth"), wall)
})

test("in the maker the right button loosens, and the keys work the map but not the tools", async t => {
  const window = await openLaptop(t, { last_level: "free-play" })
  await window.click("#make")
  await window.bath()
  for (const key of ["m", "2", "l"]) await window.press(key)
  deepEqual([await showsWaveMap(window), (await window.score())[1]], [true, "Par is 0."])

  await drag(window, "right", [[13, 8], [13, 10]])
  deepEqual((await window.score())[1], "Par is 3.")
  deepEqual((await window.texts("li.tool"))[0], "Quay × 6")

  await window.click(".tool", "Back")
  await window.bath()
  deepEqual([await showsWaveMap(window), await inHand(window)], [true, ["Quay 67 left"]])
  deepEqual(await window.score(), ["5 of 6 happy", "58 pieces used."])
})
