#!/usr/bin/env node
// Back returns to a page that was loaded earlier in the tab, which is still running.
import { withBrowser } from "./lib/chromium.mjs"

await withBrowser(async browser => {
  const tab = await browser.openTab("/")
  await tab.rename("Ann")
  await tab.answer()
  await tab.run("window.isFirstLoad = true")
  await tab.visit("/")
  await tab.click("New sitter")
  await tab.rename("Ben")
  await tab.answer("Sharp pain", "Knee")
  await tab.back()
  await tab.back()
  await tab.until("window.isFirstLoad")
  await tab.expectToShow("Ben", "Try 2 · On a chair", "Sit on a chair")
  await tab.reload()
  await tab.expectToShow("Ben", "Try 2 · On a chair", "Sit on a chair")
  await tab.click("The hall", "Open Ann", "Try it")
  await tab.expectToShow("Ann", "Try 1 · Burmese", "This one fits")
})
