#!/usr/bin/env node
// Links that open in several windows at once, in a folder, or in a browser that refuses things.
import { deepEqual, ok } from "node:assert/strict"
import { test } from "node:test"
import { dice, download, home, hosting, openWindows, sleep, soon, untrustedHome } from "./support/game.mjs"

const design =
  "0001020304050c000c010b010b020a020a030a0409040905090608060807070707080d0b0d000e000f0010001100" +
  "1200130014000e0b0f0b100b110b120b130b2d002e002f002f012f022f032f042f052f062f072f082f092f0a2f0b" +
  "2e072e082e092e0a2e0b2d0a2d0b2c0b2e016f25562143250d080d090d0a4409"

// The code of "Mind the gap", under any name.
function codeOf(name) {
  const header = Buffer.from([1, name.length, 6, 55, 4, ...Buffer.from(name)])
  return `puzzle-${header.toString("hex")}${design}`
}

const [gap, step] = ["Mind the gap", "Mind the step"]
const unplayed = ["4 of 6 happy", "0 pieces used. Par is 4, for a star."]
const noRoom = "You have 30 puzzles. Remove one, and open this link again."

async function listed(window) {
  await window.click(".puzzles-button")
  const names = await window.texts(".puzzles .name")
  await window.click(".puzzles [aria-label=Close]")
  return names.sort()
}

// Opens a link in each window, `apart` milliseconds after the one before.
function openTogether(windows, names, { apart = 0 } = {}) {
  return Promise.all(windows.map(async (window, i) => {
    await sleep(i * apart)
    await window.visit(`${home}#${codeOf(names[i])}`)
  }))
}

async function expectEachShownAndListed(windows, names) {
  await soon(async () => {
    for (const [i, window] of windows.entries()) {
      deepEqual(await window.texts("hgroup h2"), [names[i]])
      deepEqual(await window.score(), unplayed)
      deepEqual(await listed(window), names.toSorted())
    }
  })
}

test("two links at once are both kept, and one that's then removed stays removed", async t => {
  const windows = await openWindows(t, 2)
  await openTogether(windows, [gap, step])
  await expectEachShownAndListed(windows, [gap, step])

  await windows[0].click(".puzzles-button")
  await windows[0].click(`.puzzles li:nth-child(${await rowOf(windows[0], step)}) .remove`)
  await windows[0].click("dialog button", "Remove it")
  await soon(async () => deepEqual(await windows[1].texts("hgroup h2"), ["Free play"]))
  for (const window of windows) await window.reload()
  for (const window of windows) deepEqual(await listed(window), [gap])
})

async function rowOf(window, name) { return (await window.texts(".puzzles .name")).indexOf(name) + 1 }

test("links a second apart are both kept, when the game takes two to download", async t => {
  const windows = await openWindows(t, 2)
  download.delay = 2000
  await openTogether(windows, [gap, step], { apart: 1000 })
  download.delay = 0
  await expectEachShownAndListed(windows, [gap, step])
  await windows[1].reload()
  deepEqual(await listed(windows[1]), [gap, step])
})

test("five links at once are all kept", async t => {
  const [windows, names] = [await openWindows(t, 5), ["A", "B", "C", "D", "E"]]
  await openTogether(windows, names)
  await expectEachShownAndListed(windows, names)
})

test("of two links that want the last place, one gets it and the other says why not", async t => {
  const [first, ...windows] = await openWindows(t, 3)
  const older = Array.from({ length: 29 }, (_, i) => `Gap ${i}`)
  await first.startFrom({ puzzles: older.map(codeOf) })
  await openTogether(windows, [gap, step])
  await soon(async () => {
    const notices = await Promise.all(windows.map(window => window.texts(".toast span")))
    deepEqual(notices.flat(), [noRoom])
    const winner = notices.findIndex(texts => texts.length === 0), name = [gap, step][winner]
    deepEqual(await windows[winner].texts("hgroup h2"), [name])
    for (const window of windows) deepEqual(await listed(window), [...older, name].sort())
  })
})

test("a link's window shows no other bath first, and needs neither kind of storage", async t => {
  for (const blocked of [[], ["indexedDB"], ["indexedDB", "localStorage"]]) {
    const [window] = await openWindows(t, 1)
    await window.runOnLoad(blocked => {
      const refuse = () => { throw new DOMException("Blocked", "SecurityError") }
      for (const name of blocked) Object.defineProperty(globalThis, name, { get: refuse })
      new MutationObserver(() => globalThis.firstTitle ??= document.querySelector("h2")?.textContent)
        .observe(document, { childList: true, subtree: true })
    }, blocked)

    await openTogether([window], [gap])
    await expectEachShownAndListed([window], [gap])
    deepEqual(await window.run(() => firstTitle), gap)
  }
})

test("a game in a folder keeps it in its links, and shows one that can't be copied", async t => {
  const [window] = await openWindows(t, 1), link = `${home}game/#${codeOf(gap)}`
  hosting.folder = "/game/"
  t.after(() => hosting.folder = "/")
  await window.runOnLoad(() => {
    navigator.clipboard.writeText = navigator.clipboard.write =
      () => Promise.reject(new DOMException("Blocked", "NotAllowedError"))
    document.execCommand = () => false
  })

  await window.visit(link)
  await expectEachShownAndListed([window], [gap])
  deepEqual(await window.run(() => location.href), `${home}game/`)
  await window.click(".puzzles-button")
  await window.click(".puzzles button", "Copy link")
  await soon(async () => deepEqual(await window.texts(".toast span"), [
    "This browser wouldn’t copy it. Select the link, and copy it yourself.",
  ]))
  deepEqual(await window.run(() => document.querySelector(".link-field").value), link)
})

// Open windows each follow a link, or remove a puzzle, within a few milliseconds of each other. Some
// have just been too busy to hear what the others saved.
for (const [seed, site] of [home, untrustedHome].entries()) {
  test(`whatever happens together, each link is listed or refused, at ${new URL(site).hostname}`, async t => {
    const roll = dice(seed), [remover, ...windows] = await openWindows(t, 4)
    let kept = Array.from({ length: 25 }, (_, i) => `Old ${i}.`)
    await remover.startFrom({ puzzles: kept.map(codeOf) }, site)
    for (const window of windows) await window.visit(site)

    for (let round = 0; round < 5; round++) {
      const removed = `Old ${round}.`, names = windows.map(() => `New ${round}.${roll(4)}`)
      await remover.click(".puzzles-button")
      await remover.click(`.puzzles li:nth-child(${await rowOf(remover, removed)}) .remove`)
      const start = Date.now() + 300
      await Promise.all([remover, ...windows].map((window, i) => window.run(
        async (at, busyFor, code) => {
          await new Promise(resolve => setTimeout(resolve, at - busyFor - Date.now()))
          while (Date.now() < at);
          if (code) location.hash = code
          else document.querySelector("dialog.confirm .danger").click()
        },
        start + roll(10), roll(2) * 200, window === remover ? null : codeOf(names[i - 1]),
      )))

      kept = await soon(async () => {
        const wanted = new Set(kept.filter(name => name !== removed))
        let isAnyRefused = false
        for (const [i, window] of windows.entries()) {
          if ((await window.texts(".toast span")).includes(noRoom)) {
            isAnyRefused = true
          } else {
            deepEqual(await window.texts("hgroup h2"), [names[i]])
            wanted.add(names[i])
          }
        }

        // A link may have been refused just before the removal made room.
        ok(wanted.size <= 30 && (!isAnyRefused || wanted.size >= 29))
        deepEqual((await remover.texts(".puzzles .name")).sort(), [...wanted].sort())
        return [...wanted]
      })

      await remover.click(".puzzles [aria-label=Close]")
      for (const window of windows) {
        await window.run(() => document.querySelector(".toast button")?.click())
        await soon(async () => deepEqual(await window.texts(".toast span"), []))
      }
    }
  })
}
