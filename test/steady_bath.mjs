#!/usr/bin/env node
// The bath stays put under a held mouse, in windows whose scrollbars take up room.
import { deepEqual } from "node:assert/strict"
import { test } from "node:test"
import { dice, openWindows, pixelOf, sleep } from "./support/game.mjs"

const piece = (kind, x, y, facing = "west") => ({ kind, tile: { x, y }, facing })

// Level 8's solution from levels.tests, which a script can't import, without its quay at (17, 7).
const nearlyWon = [
  ...[[7, 9], [7, 11], [8, 1], [8, 10], [9, 0]].map(tile => piece("quay", ...tile)),
  ...[[9, 7], [12, 5], [17, 8], [18, 5]].map(tile => piece("sponge", ...tile)),
  piece("dinghy_jetty", 18, 4, "east"),
  piece("tug_jetty", 10, 9, "east"),
  piece("dinghy_jetty", 20, 6, "south"),
  piece("ferry_jetty", 22, 7, "north"),
]

for (const [width, height] of [[1280, 790], [1366, 768]]) {
  test(`a winning click that slips a pixel places one quay, at ${width} by ${height}`, async t => {
    const [window] = await openWindows(t, 1, { width, height })
    await window.startFrom({ last_level: "regatta", harbors: { regatta: nearlyWon } })
    const bath = await window.bath(), { x, y } = pixelOf(bath, 17.9, 7.5)
    await window.mouse("Pressed", { x, y })
    await sleep(300)
    await window.mouse("Moved", { x, y: y + 1 })
    const held = await window.bath()
    await window.mouse("Released", { x, y: y + 1 })
    deepEqual(await window.score(), [
      "Happy, and on par!",
      "14 pieces used. Par is 20, for a star. Your best is 14.",
    ])
    deepEqual((await window.builtIn("regatta")).slice(13), [[17, 7]])
    deepEqual(held, bath)
  })
}

const won = [...nearlyWon, piece("quay", 17, 7)]

// Each changes the score and the cards. They win and lose again, take a win apart, shut every guest
// out, are refused, and make a puzzle ready.
const strokes = [
  { from: nearlyWon, tool: "Quay", path: [[17, 7], [18, 7]] },
  { from: won, tool: "Lift out", path: [[17, 7], [18, 4], [20, 6], [22, 7], [10, 9]] },
  { from: won, tool: "Quay", path: [[15, 6], [15, 11], [15, 0]] },
  { from: won, tool: "Quay", path: [[5, 6], [8, 6]] },
  { from: won, path: [[17, 7], [20, 6]] },
]

// One of each layout. With no height, it's as tall as the page, so any growth needs a scrollbar.
const sizes = [[1280], [1280, 560], [900], [900, 700], [800, 420], [420, 760]]

for (const [seed, [width, height]] of sizes.entries()) {
  test(`nothing that the game shows moves a held bath, at ${width} by ${height ?? "all"}`, async t => {
    const roll = dice(seed), [window] = await openWindows(t, 1)
    for (const { from, tool, path } of strokes) {
      const level = tool ? "regatta" : "free-play"
      await window.resize(width, height ?? 790)
      await window.startFrom({ last_level: level, harbors: { [level]: from } })
      if (tool) await window.click(".tool", tool)
      else await nameAPuzzle(window)
      const pageHeight = await window.run(() => document.documentElement.scrollHeight)
      if (!height) await window.resize(width, pageHeight + roll(10))

      // The page goes as far down as it can with the press still in the window.
      const middleOf = (bath, [x, y]) => pixelOf(bath, x + 0.5, y + 0.5)
      await window.run(y => scrollBy(0, y), middleOf(await window.bath(), path[0]).y - 5 - roll(60))
      const bath = await window.bath()
      for (const [i, tile] of path.entries()) {
        await window.mouse(i === 0 ? "Pressed" : "Moved", middleOf(bath, tile))
        deepEqual(await window.bath(), bath, `${tool ?? "The maker"} moved it at ${tile}`)
      }

      await window.send("Input.dispatchKeyEvent", { type: "keyDown", key: "m" })
      deepEqual(await window.bath(), bath, "The wave map moved it")
      await window.send("Input.dispatchKeyEvent", { type: "keyDown", key: "?" })
      deepEqual(await window.bath(), bath, "The help moved it")
      deepEqual(await window.texts(".help h2"), ["How to keep everyone happy"])
      await window.mouse("Released", middleOf(bath, path.at(-1)))
    }
  })
}

async function nameAPuzzle(window) {
  await window.click("#make")
  await window.run(() => document.querySelector(".puzzle-name input").focus())
  await window.send("Input.insertText", { text: "Regatta" })
}
