#!/usr/bin/env node
// Drags that are quicker than the page, so that the browser hands over their points in batches.
import { deepEqual } from "node:assert/strict"
import { test } from "node:test"
import { dice, openWindows, pixelOf, sleep, untrustedHome } from "./support/game.mjs"

const laptop = { width: 1280, height: 900 }
const phone = { width: 390, height: 800, isPhone: true }

// Goes through places that are given in tiles, one every 8 ms, whether or not the page keeps up.
async function drag(window, { isPhone }, places) {
  const bath = await window.bath(), points = places.map(([x, y]) => pixelOf(bath, x, y))
  const [press, move, release] = isPhone ? ["Start", "Move", "End"] : ["Pressed", "Moved", "Released"]
  const report = (type, point) => isPhone ? window.touch(type, point) : window.mouse(type, point)
  const reports = [report(press, points[0])]
  for (const point of points.slice(1)) {
    await sleep(8)
    reports.push(report(move, point))
  }

  await Promise.all([...reports, report(release, points.at(-1))])
  await window.bath()
}

const upTo = count => Array.from({ length: count }, (_, i) => i)

for (const [device, steps, slowness] of [[laptop, 13, 1], [phone, 50, 4]]) {
  test(`a quick drag goes right round a corner, at ${device.width} by ${device.height}`, async t => {
    const [window] = await openWindows(t, 1, device)
    await window.startFrom({ last_level: "regatta" })
    await window.send("Emulation.setCPUThrottlingRate", { rate: slowness })
    const along = upTo(steps).map(i => [11.5 + 7 * i / steps, 2.5])
    const down = upTo(steps + 1).map(i => [18.5, 2.5 + 6 * i / steps])
    const wall = [...upTo(8).map(i => [11 + i, 2]), ...upTo(6).map(i => [18, 3 + i])]

    // A frame may happen to fall on the corner, so once isn't enough.
    for (const _ of upTo(4)) {
      await window.click("[aria-label='Start over']")
      await window.click(".tool", "Quay")
      await drag(window, device, [...along, ...down])
      deepEqual(await window.builtIn("regatta"), wall)

      await drag(window, device, [[17.5, 3.5]])
      await window.click(".tool", "Lift out")
      await drag(window, device, [...along, ...down])
      deepEqual(await window.builtIn("regatta"), [[17, 3]])
    }
  })
}

// The tiles that straight lines through these places come within `reach` of. If that's below 0, a
// line has to go that far in.
function tilesMet(places, reach) {
  const samples = places.slice(1).flatMap(([x, y], leg) => {
    const [fromX, fromY] = places[leg]
    return upTo(1001).map(i => [fromX + (x - fromX) * i / 1000, fromY + (y - fromY) * i / 1000])
  })

  return patch.filter(([column, row]) => samples.some(([x, y]) =>
    Math.max(Math.abs(x - column - 0.5), Math.abs(y - row - 0.5)) < 0.5 + reach))
}

// Eight columns of the bath, which free play has enough quay to fill.
const patch = upTo(96).map(i => [12 + i % 8, Math.floor(i / 8)])
const without = (tiles, others) => tiles.filter(tile => !others.some(it => `${it}` === `${tile}`))

// Each drags in free play, and returns the tiles that it changed.
const deeds = {
  async builds(window, makeDrag) {
    await window.startFrom({ last_level: "free-play", harbors: { "free-play": [] } })
    await makeDrag()
    return window.builtIn("free-play")
  },

  async lifts(window, makeDrag) {
    await startFilled(window)
    await window.click(".tool", "Lift out")
    await makeDrag()
    return without(patch, await window.builtIn("free-play"))
  },

  async loosens(window, makeDrag) {
    await startFilled(window)
    await window.click("#make")
    await makeDrag()

    // The cursor says whether the piece under it is loose.
    const bath = await window.bath(), loose = []
    for (const [x, y] of patch) {
      const point = pixelOf(bath, x + 0.5, y + 0.5)
      const said = await window.run(async ({ x: clientX, y: clientY }) => {
        const move = new PointerEvent("pointermove", { clientX, clientY, bubbles: true })
        document.querySelector("#bath").dispatchEvent(move)
        await new Promise(resolve => setTimeout(resolve))
        return document.querySelector("#cursor").textContent
      }, point)
      if (said === `Column ${x + 1}, row ${y + 1}: quay, loose.`) loose.push([x, y])
    }

    return loose
  },
}

function startFilled(window) {
  const quays = patch.map(([x, y]) => ({ kind: "quay", tile: { x, y } }))
  return window.startFrom({ last_level: "free-play", harbors: { "free-play": quays } })
}

// Stops the page for a while as soon as it's pressed, so the rest of the drag has to wait.
function stall() {
  addEventListener("pointerdown", () => { for (const end = Date.now() + 200; Date.now() < end;); })
}

for (const device of [laptop, phone]) {
  for (const [name, deed] of Object.entries(deeds)) {
    test(`on a busy page ${device.width} wide, a drag ${name} just where it goes`, async t => {
      const roll = dice(`${name} ${device.width}`), [window] = await openWindows(t, 1, device)
      await window.runOnLoad(stall)

      // It starts on the water, turns anywhere in a tile, and may go over the rim.
      const places = upTo(7).map(i =>
        [12.1 + roll(780) / 100, i === 0 ? 0.5 + roll(11) : roll(1400) / 100 - 1])
      const changed = await deed(window, () => drag(window, device, places))

      // A tile that's only grazed, by about a pixel, may go either way.
      deepEqual(without(tilesMet(places, -0.05), changed), [], "It missed some tiles")
      deepEqual(without(changed, tilesMet(places, 0.05)), [], "It changed tiles that it didn't cross")
    })
  }
}

test("over plain http, where the browser gives one point a frame, a drag still builds", async t => {
  const [window] = await openWindows(t, 1, laptop)
  await window.startFrom({ last_level: "regatta" }, untrustedHome)
  await drag(window, laptop, [[11.5, 2.5], [12.5, 2.5], [14.5, 2.5]])
  deepEqual(await window.builtIn("regatta"), upTo(4).map(i => [11 + i, 2]))
})

test("a page that's scrolled under a held mouse doesn't go over the last batch again", async t => {
  const [window] = await openWindows(t, 1, { width: 1280, height: 560 })
  await window.runOnLoad(stall)
  await window.startFrom({ last_level: "regatta" })
  const bath = await window.bath(), points = upTo(4).map(i => pixelOf(bath, 11.5 + i, 2.5))
  await Promise.all(points.map((point, i) => window.mouse(i === 0 ? "Pressed" : "Moved", point)))
  await window.run(tile => scrollBy(0, 2 * tile), bath.width / 28)
  await window.bath()
  await window.mouse("Released", points[3])
  deepEqual(await window.builtIn("regatta"), [...upTo(4).map(i => [11 + i, 2]), [14, 3], [14, 4]])
})
