#!/usr/bin/env node
// Prints the page to PDF, and looks at the sheets in Chromium's viewer. Nothing less will do, since
// "Background graphics" has no effect on the screen, and a PDF still holds what's been painted over.
import assert from 'node:assert/strict'
import { writeFileSync } from 'node:fs'
import { join } from 'node:path'
import { isDeepStrictEqual } from 'node:util'
import { poll, withChromium } from './helpers/chromium.mjs'

// At half size, a sheet is 408 by 528 pixels, with a gap below it.
const viewerWidth = 440
const sheetHeight = 540

// Lists the photographs in a picture of the viewer. This runs in a tab, which can decode a PNG.
async function photographsIn(png) {
  const bitmap = await createImageBitmap(new Blob([Uint8Array.from(atob(png), c => c.charCodeAt(0))]))
  const pen = new OffscreenCanvas(bitmap.width, bitmap.height).getContext('2d')
  pen.drawImage(bitmap, 0, 0)
  const { data, width, height } = pen.getImageData(0, 0, bitmap.width, bitmap.height)

  // The share of a box's pixels that are darker than `level`. `left` and `right` are from the middle.
  function inked(left, right, top, bottom, level) {
    let count = 0
    for (let y = top; y < bottom; y++) {
      for (let at = 4 * (y * width + width / 2 + left), x = left; x < right; x++, at += 4) {
        if (Math.min(data[at], data[at + 1], data[at + 2]) < level) count++
      }
    }

    return count / ((right - left) * (bottom - top))
  }

  // A picture is a tall block that's mostly darker than paper, and unlike the viewer it isn't black.
  const [paper, print, black] = [236, 150, 50]
  const found = []
  for (let top = 0, y = 0; y < height; y++) {
    if (inked(-150, 150, y, y + 1, paper) > 0.2 && inked(-150, 150, y, y + 1, black) < 0.9) continue
    if (y - top > 60 && inked(-150, 150, top, y, paper) > 0.7) {
      found.push({
        hasYear: inked(-15, 15, y + 2, y + 13, print) > 0.03 && inked(-150, -20, y + 2, y + 13, print) === 0,
        hasCaptions: inked(-150, -50, y + 22, y + 36, print) > 0.03,
      })
    }

    top = y + 1
  }

  return found
}

// Opens the Marlowes' album after this many dinners, following one of them or else everyone.
async function openAlbum({ site, open }, dinners, follow) {
  const first = await open(site, 1280, 800)
  await first.run(saved => localStorage.setItem('family', saved), JSON.stringify({ plans: Array(dinners).fill({}) }))
  await first.close()

  const tab = await open(site, 1280, 800)
  const isOpen = await poll(() => tab.run(name => {
    Array.from(document.querySelectorAll('button')).find(it => it.textContent === 'Album')?.click()
    const list = document.querySelector('select[aria-label=Follow]')
    if (!list) return false
    list.value = name
    list.dispatchEvent(new Event('change', { bubbles: true }))
    return name === '' || document.querySelector('.life') !== null
  }, follow))

  assert(isOpen, "the album didn't open")
  return tab
}

// Returns the photographs that can be seen on paper.
async function print({ folder, open }, tab, printBackground, expected) {
  const pdf = Buffer.from((await tab.send('Page.printToPDF', { printBackground })).data, 'base64')
  const file = join(folder, 'printed.pdf')
  writeFileSync(file, pdf)
  const sheets = pdf.toString('latin1').match(/\/Type \/Page\b/g).length

  // The viewer doesn't say when it has drawn the sheets, so this waits a while for what's expected.
  const viewer = await open(`file://${file}#toolbar=0&zoom=50`, viewerWidth, sheets * sheetHeight)
  const printed = await poll(
    async () => tab.run(photographsIn, (await viewer.send('Page.captureScreenshot')).data),
    found => isDeepStrictEqual(found, expected),
  )

  await viewer.close()
  return printed
}

const printouts = [
  { name: 'the first album', dinners: 1, photographs: 1 },
  { name: "Mabel's album", dinners: 1, follow: 'Mabel', photographs: 1 },
  { name: 'an album in dark mode', dinners: 1, scheme: 'dark', photographs: 1 },
  { name: 'a full album', dinners: 36, photographs: 36 },
  { name: "Leo's album in dark mode", dinners: 36, follow: 'Leo', scheme: 'dark', photographs: 14 },
]

await withChromium(async chromium => {
  for (const { name, dinners, follow = '', scheme = 'light', photographs } of printouts) {
    const tab = await openAlbum(chromium, dinners, follow)
    await tab.send('Emulation.setEmulatedMedia', { features: [{ name: 'prefers-color-scheme', value: scheme }] })

    // The paper has to have just what the screen has.
    const shown = await tab.run(() => [...document.querySelectorAll('.photograph')].map(figure => ({
      hasYear: true,
      hasCaptions: figure.querySelector('figcaption p') !== null,
    })))

    assert.equal(shown.length, photographs, name)
    for (const hasBackgrounds of [false, true]) {
      const printed = await print(chromium, tab, hasBackgrounds, shown)
      assert.deepEqual(printed, shown, `${name}, with backgrounds ${hasBackgrounds ? 'on' : 'off'}, printed ${JSON.stringify(printed)}`)
    }

    await tab.close()
  }
})
