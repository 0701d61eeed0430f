#!/usr/bin/env node
// Prints the families' lists from the built server to A4, and reads each sheet. A scene can't do
// that, since its page is never split into sheets.
import assert from "node:assert/strict"
import { spawn } from "node:child_process"
import { once } from "node:events"
import { withTab } from "./support/chromium.mjs"
import { pageTexts, unspaced } from "./support/pdf.mjs"

const admin = { email: "admin@example.com", password: "a-password" }
const server = spawn(process.env.PROGRAM, {
  env: { ...process.env, ADMIN_EMAIL: admin.email, ADMIN_PASSWORD: admin.password },
  stdio: ["ignore", "pipe", "ignore"],
})
process.on("exit", () => server.kill())
setTimeout(() => assert.fail("This took too long."), 300_000).unref()

await once(server.stdout, "data") // It says "ready".
await withTab(async send => {
  const leader = await signedIn(send)
  const families = [await addFamily(leader, "Berg"), await addFamily(leader, "Ek")]
  await longListsBreakWell(leader, families)
  await ordinaryListsTakeOneSheet(leader, families)
})
process.exit()

async function ordinaryListsTakeOneSheet(leader, families) {
  const sheets = await leader.print(await addTrip(leader, families, 2, "Meet at the gate at 9"))
  assert.equal(sheets.length, 2)
  for (const [i, { name }] of families.entries()) {
    assert(sheets[i].includes(title(name)), sheets[i])
    assert.equal(timesIn(sheets[i], "Meet at the gate at 9"), 1)
    assert.equal(timesIn(sheets[i], "Green bag"), 6) // Two each to bring, carry and give back
  }
}

// Each line that's added to the message pushes the lists down, so every part of them gets its turn
// at the foot of a sheet.
async function longListsBreakWell(leader, families) {
  for (const loans of [1, 5, 12]) {
    const id = await addTrip(leader, families, loans, "")
    for (let lines = 0; lines <= 45; lines++) {
      const was = (await leader.call("trips/one", { id })).details
      const now = { ...was, message: "Bring boots\n".repeat(lines) }
      await leader.call("trips/change", { id, details: { was, now } })

      const sheets = await leader.print(id)
      for (const [i, parts] of (await leader.run(partsOfLists)).entries()) {
        assert.equal(parts.filter(part => part.isItem).length, 3 * loans)
        while (parts.length > 0) takeSheet(sheets.shift(), families[i].name, parts)
      }
      assert.deepEqual(sheets, [], "Some sheets are left over.")
    }
  }
}

// Gives what each list holds, as the parts that mustn't be split. The style sheet adds a number to
// each step, and a ■ to a pack's figures.
function partsOfLists() {
  return [...document.querySelectorAll(".family-list")].map(list => {
    const parts = list.querySelectorAll(".message, .step, .card-title, p.muted, li")
    let steps = 0
    return [...parts].flatMap(part => {
      const text = (part.matches(".step") ? ++steps : "") + part.textContent
      // A message may be longer than a sheet.
      if (part.matches(".message")) return text.trim().split("\n").map(line => ({ text: line }))
      return { text, isHeading: part.matches(".step, .card-title"), isItem: part.matches("li") }
    })
  })
}

// A sheet has its family's title and then just the next whole parts, which this takes off the list.
function takeSheet(sheet, family, parts) {
  assert(sheet?.startsWith(title(family)), `A sheet of ${family}'s doesn't say so: ${sheet}`)
  let rest = sheet.slice(title(family).length).replaceAll("■", ""), last
  do {
    last = parts.shift()
    assert(last && rest.startsWith(unspaced(last.text)), `${last?.text} isn't next in: ${rest}`)
    rest = rest.slice(unspaced(last.text).length)
  } while (rest !== "")
  assert(!last.isHeading, `${last.text} is alone at the foot of a sheet.`)
}

function title(family) { return unspaced(`${family} Tyresta · Monday, March 2, 2099 · 1 night`) }
function timesIn(sheet, words) { return sheet.split(unspaced(words)).length - 1 }

// ## The school

async function addFamily(leader, name) {
  const id = await leader.call("families/add", { details: { name, phone: "070-174 06 12" } })
  const children = []
  for (const child of ["Liv", "Nils"]) {
    children.push(await leader.call("hikers/add", { family_id: id, details: { name: child } }))
  }
  return { id, name, children }
}

// Each of the two families lends this many items, and the other's children share them.
async function addTrip(leader, families, loans, message) {
  const details = { name: "Tyresta", starts_on: "2099-03-02", message }
  const trip_id = await leader.call("trips/add", { details, model_id: null })
  for (const hiker_id of families.flatMap(family => family.children)) {
    const pack = { hiker_id, trip_id }
    await leader.call("packs/set_limit", { ...pack, limit: { was: null, now: "9" } })
    await leader.call("packs/set_own_weight", { ...pack, weight: { was: null, now: "3" } })
  }

  for (let n = 1; n <= loans; n++) {
    const name = `Tarp ${n}`
    const need_id = await leader.call("needs/add", { trip_id, details: { name, wanted: 2 } })
    for (const [i, lender] of families.entries()) {
      const loan = { need_id, seen_name: name, details: { weight: "0.5", label: "Green bag" } }
      const id = await leader.call("loans/lend", { ...loan, family_id: lender.id })
      const seen = (await leader.call("plan/of_trip", { trip_id })).gear.find(it => it.id === id)
      await leader.call("plan/hand_over", { seen, hiker_id: families[1 - i].children[n % 2] })
    }
  }
  return trip_id
}

// ## The leader's tab

async function signedIn(send) {
  // Runs a function in the page.
  async function run(code, ...values) {
    const expression = `(${code})(...${JSON.stringify(values)})`
    const options = { expression, awaitPromise: true, returnByValue: true }
    const { result, exceptionDetails } = await send("Runtime.evaluate", options)
    assert(!exceptionDetails, exceptionDetails?.exception.description)
    return result.value
  }

  async function visit(address, awaited) {
    await send("Page.navigate", { url: process.env.URL + address })
    await run(async selector => {
      for (let tries = 0; !document.querySelector(selector); tries++) {
        if (tries === 1200) throw new Error(`There's no ${selector}`)
        await new Promise(resolve => setTimeout(resolve, 50))
      }
    }, awaited)
  }

  const call = (name, values) => run(async (address, body) => {
    const headers = { "content-type": "application/json" }
    const reply = await fetch(address, { method: "POST", headers, body })
    if (!reply.ok) throw new Error(`${address}: ${await reply.text()}`)
    return reply.json()
  }, `/_calls/${name}`, JSON.stringify(values))

  // Gives the text of each sheet of "Every family".
  async function print(trip) {
    await visit(`/trips/${trip}?tab=lists`, ".family-list")
    const { data } = await send("Page.printToPDF", { paperWidth: 8.27, paperHeight: 11.69 })
    return pageTexts(Buffer.from(data, "base64"))
  }

  await send("Emulation.setLocaleOverride", { locale: "en-US" })
  await visit("/", ".sign-in")
  await call("account/sign_in", admin)
  await visit("/", ".shell") // The signed-out page might reload itself in the middle of a call.
  return { call, print, run }
}
