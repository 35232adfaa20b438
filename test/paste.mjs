#!/usr/bin/env node
// Pastes into the built page with a real Ctrl+V, wherever the focus can be.
import { isDeepStrictEqual } from "node:util"
import { withTab } from "./lib/chromium.mjs"

const warmDump = `A000385590FF9C75 A001385595FF9C9C A00238559AFF9CA0 A00338559FFF9C49
A0043855A4FF9C9B A0053855A9FF9C23 A0063855AEFF9C4E A0073855B3FF9C54`

const headed = `Freezer 2\n${warmDump}`
const notHex = "Line 1: “Freezer” isn’t hex, which has only 0 to 9 and A to F."

const over = "Over the allowance of 30 min: above −18.0 °C for at least"
const example = { source: "Example: The door left ajar", decision: `${over} 1 h 20 min in a row.` }
const opened = { source: "Pasted dump", decision: `${over} 35 min in a row.`, dialogs: 0 }
const waiting = (draft, reason) => ({ ...example, dialogs: 1, draft, reason })

// One paste for each reason that text can be refused.
const refusals = [
  [headed, notHex],
  ["A00", "Line 1: “A00” has an odd number of digits, and a byte takes two."],
  ["0000: FF\n0002: FF", "Line 2: the address should be 0001. Bytes are missing or repeated above it."],
  ["0000: FF\n*", "Line 2: a * has to be followed by a line with an address."],
  ["0000: FF\n*\n4001:", "Line 3: A logger holds at most 16,384 bytes, and this has more."],
  ["# Freezer 2", "There are no bytes to read yet."],
  ["2027", "There’s no intact record in this. Choose “Read the dump” to open it anyway."],
  [
    "A000385590FF9C75 A800385595FF9C5F",
    "These records’ counters are too far apart to put in order. Are two dumps mixed together?",
  ],
]

// The page as it loads, and then the button for each of its dialogs.
const screens = [null, "How it’s read", "Paste a dump"]

// This runs in the page. It says what's shown, under the names that the checks use.
function shown() {
  const text = selector => document.querySelector(selector)?.textContent.replaceAll("\u00A0", " ")
  return {
    source: text(".source"),
    decision: text("#decision"),
    dialogs: document.querySelectorAll("dialog").length,
    draft: document.querySelector("#hex")?.value,
    reason: text("dialog [role=alert]"),
    marked: text("dialog .is-marked"),
    focusedValue: document.activeElement.value,
  }
}

// This runs in the page too. It focuses a place, or returns null once they've all had a turn.
function focusPlace(number) {
  const within = document.querySelector("dialog") ?? document.body
  const controls = within.querySelectorAll("a, button, input, select, textarea, [tabindex]")
  const place = [within, ...[...controls].filter(it => !it.disabled && it.checkVisibility())][number]
  if (!place) return null
  place.focus()
  const isTextField = place.matches("textarea, input:not([type])")
  if (isTextField) place.select()
  return { name: `${place.localName} ${place.ariaLabel ?? place.id}`.trim(), isTextField }
}

// A script can't put a file on the clipboard, so this only sends the event.
async function pasteFile(text) {
  const clipboardData = new DataTransfer()
  clipboardData.items.add(new File([text], "night.txt", { type: "text/plain" }))
  const options = { clipboardData, bubbles: true, cancelable: true }
  document.activeElement.dispatchEvent(new ClipboardEvent("paste", options))
}

// A spreadsheet copies a picture of its cells along with their text.
async function copyWithPicture(text) {
  const canvas = new OffscreenCanvas(1, 1)
  canvas.getContext("2d")
  const item = { "text/plain": new Blob([text], { type: "text/plain" }) }
  await navigator.clipboard.write([new ClipboardItem({ ...item, "image/png": canvas.convertToBlob() })])
}

await withTab(async tab => {
  // A file is read in the background, so the page gets a second or two to catch up.
  async function expectShown(what, expected) {
    let seen
    for (let tries = 0; tries < 40; tries++) {
      const all = await tab.run(shown)
      seen = Object.fromEntries(Object.keys(expected).map(name => [name, all[name]]))
      if (isDeepStrictEqual(seen, expected)) return
      await tab.settle()
    }

    console.error(`${what}: expected ${JSON.stringify(expected)}, but saw ${JSON.stringify(seen)}`)
    process.exitCode = 1
  }

  async function click(label) {
    await tab.run(text => {
      [...document.querySelectorAll("button")].find(it => it.textContent === text).click()
    }, label)

    await tab.settle()
  }

  async function open(screen) {
    await tab.load()
    if (screen) await click(screen)
  }

  async function inEachPlace(check) {
    for (const screen of screens) {
      for (let number = 0; ; number++) {
        await open(screen)
        const place = await tab.run(focusPlace, number)
        if (!place) break
        await check(`at ${place.name} (${number}) in ${screen ?? "the page"}`, place)
      }
    }
  }

  await inEachPlace(async (where, place) => {
    const line = warmDump.replace("\n", " ")
    await tab.paste(line)
    const kept = { ...example, focusedValue: line }
    await expectShown(`A dump ${where}`, place.isTextField ? kept : opened)
  })

  await inEachPlace(async where => {
    await tab.run(pasteFile, warmDump)
    await expectShown(`A file ${where}`, { ...opened, source: "night.txt" })
  })

  await inEachPlace(async (where, place) => {
    if (place.isTextField) return
    await tab.paste(headed)
    await expectShown(`A refused paste ${where}`, waiting(headed, notHex))
  })

  for (const [text, reason] of refusals) {
    await tab.load()
    for (const turn of ["A first", "A second"]) {
      await tab.paste(text)
      await expectShown(`${turn} paste of ${JSON.stringify(text)}`, waiting(text, reason))
      await click("Cancel")
    }
  }

  await tab.load()
  await tab.paste(headed)
  await expectShown("A dump with a heading", { ...waiting(headed, notHex), marked: "Freezer" })
  await tab.run(() => {
    document.querySelector("#hex").setSelectionRange(0, "Freezer 2\n".length)
    document.execCommand("delete")
  })

  await click("Read the dump")
  await expectShown("That dump without its heading", opened)

  for (const screen of screens.slice(0, 2)) {
    await open(screen)
    await tab.run(() => document.querySelector("main button").focus())
    await tab.run(copyWithPicture, warmDump)
    await tab.pressPaste()
    await expectShown(`A dump with a picture, in ${screen ?? "the page"}`, opened)
  }
})
