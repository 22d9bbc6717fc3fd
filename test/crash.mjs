#!/usr/bin/env node
// A browser that's killed loses up to a minute of its storage, which Stet puts back a moment after
// the page opens. Chromium writes a new site's storage after some 5 seconds, and then waits.
import { setTimeout as sleep } from "node:timers/promises"
import { withBrowser } from "./lib/chromium.mjs"

async function openAnn(browser) {
  const tab = await browser.openTab("/")
  await tab.rename("Ann")
  await tab.answer()
  await sleep(8000)
  return tab
}

async function expectAfterCrash(browser, seconds, ...texts) {
  await sleep(seconds * 1000)
  await browser.kill()
  const tab = await browser.openTab("/?step=sit")
  await tab.expectToShow(...texts)
  await tab.reload()
  await tab.expectToShow(...texts)
}

const runs = [1, 10, 30].map(seconds => withBrowser(async browser => {
  const tab = await openAnn(browser)
  await tab.click("New sitter")
  await tab.rename("Ben")
  await tab.answer("Sharp pain", "Knee")
  await expectAfterCrash(browser, seconds, "Ben", "Try 2 · On a chair", "Sit on a chair")
}))

runs.push(withBrowser(async browser => {
  const tab = await openAnn(browser)
  await tab.click("The hall", "Forget Ann", "Forget them")
  await expectAfterCrash(browser, 1, "Sitter 1", "Try 1 · Burmese", "Sit Burmese style")
}))

for (const run of await Promise.allSettled(runs)) {
  if (run.reason) {
    console.error(run.reason.message)
    process.exitCode = 1
  }
}
