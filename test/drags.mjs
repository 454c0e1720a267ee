#!/usr/bin/env node
// Drags that are quicker than the page, so that the browser hands over their points in batches.
import { deepEqual } from "node:assert/strict"
import { test } from "node:test"
import { openWindows, pixelOf, sleep } from "./support/game.mjs"

const laptop = { width: 1280, height: 900 }
const phone = { width: 390, height: 800, isPhone: true }

// Goes through places that are given in tiles, one every 8 ms, whether or not the page keeps up.
async function drag(window, { isPhone }, places) {
  const bath = await window.bath(), points = places.map(([x, y]) => pixelOf(bath, x, y))
  const [press, move, release] = isPhone ? ["Start", "Move", "End"] : ["Pressed", "Moved", "Released"]
  const report = (type, point) => isPhone ? window.touch(type, point) : window.mouse(type, point)
  const reports = [report(press, points[0])]
  for (const point of points.slice(1)) {
    await sleep(8)
    reports.push(report(move, point))
  }

  await Promise.all([...reports, report(release, points.at(-1))])
  await window.bath()
}

const upTo = count => Array.from({ length: count }, (_, i) => i)

for (const [device, steps, slowness] of [[laptop, 13, 1], [phone, 50, 4]]) {
  test(`a quick drag goes right round a corner, at ${device.width} by ${device.height}`, async t => {
    const [window] = await openWindows(t, 1, device)
    await window.startFrom({ last_level: "regatta" })
    await window.send("Emulation.setCPUThrottlingRate", { rate: slowness })
    const along = upTo(steps).map(i => [11.5 + 7 * i / steps, 2.5])
    const down = upTo(steps + 1).map(i => [18.5, 2.5 + 6 * i / steps])
    const wall = [...upTo(8).map(i => [11 + i, 2]), ...upTo(6).map(i => [18, 3 + i])]

    // A frame may happen to fall on the corner, so once isn't enough.
    for (const _ of upTo(4)) {
      await window.click("[aria-label='Start over']")
      await window.click(".tool", "Quay")
      await drag(window, device, [...along, ...down])
      deepEqual(await window.builtIn("regatta"), wall)

      await drag(window, device, [[17.5, 3.5]])
      await window.click(".tool", "Lift out")
      await drag(window, device, [...along, ...down])
      deepEqual(await window.builtIn("regatta"), [[17, 3]])
    }
  })
}
