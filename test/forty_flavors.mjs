#!/usr/bin/env node
// Orders forty flavors on each of thirty open days, through the built server. The washes have to be
// the fewest, with and without an allergen, and a restaurant's list of days has to come in a second.
import assert from "node:assert/strict";
import { spawn } from "node:child_process";
import { randomUUID } from "node:crypto";
import { setTimeout as sleep } from "node:timers/promises";

const { PROGRAM, URL: site } = process.env;
const password = "a-password";
const server = spawn(PROGRAM, {
  env: {
    ...process.env,
    DATA: "data",
    SMTP: "log",
    SITE_URL: site,
    ADMIN_EMAIL: "maker@example.com",
    ADMIN_PASSWORD: password,
  },
});
process.on("exit", () => server.kill());
let printed = "";
for (const stream of [server.stdout, server.stderr]) stream.on("data", (text) => (printed += text));

async function eventually(what, find) {
  for (let tries = 0; tries < 300; tries++, await sleep(100)) {
    const found = await find();
    if (found) return found;
  }
  assert.fail(`${what} never came. The server printed:\n${printed}`);
}

function newClient() {
  let cookie = "";
  return async (name, args) => {
    const reply = await fetch(`${site}/_calls/${name}`, {
      method: "POST",
      headers: { cookie, "content-type": "application/json", "idempotency-key": randomUUID() },
      body: JSON.stringify(args),
    });
    cookie = reply.headers.getSetCookie().map((line) => line.split(";")[0]).join("; ") || cookie;
    const body = await reply.text();
    assert.equal(reply.status, 200, `${name}: ${body}`);
    return JSON.parse(body);
  };
}

await eventually("The server", () => fetch(`${site}/healthz`).then((it) => it.ok, () => false));
const [maker, bistro] = [newClient(), newClient()];
const email = "bistro@example.com";
await maker("account/sign_in", { email: "maker@example.com", password });
await maker("people/invite", { name: "Bistro", email, role: "restaurant" });
const code = await eventually("The invitation", () => printed.match(/\/reset#([\w.-]+)/)?.[1]);
await bistro("reset/set_password", { code, password });
await bistro("account/sign_in", { email, password });

const flavors = [];
for (let number = 1; number <= 20; number++) {
  for (const traces of [[`trace ${number}`], ["nuts", `trace ${number}`]]) {
    const typed = { name: traces.join(" and "), description: "", tint: "cream", traces };
    flavors.push({ id: await maker("flavors/add", { typed }), name: typed.name, traces });
  }
}

const setup = {
  starts_at: "08:00",
  minutes: 800,
  tubs_per_batch: 4,
  batch_minutes: 5,
  wash_minutes: 15,
};
const dates = Array.from({ length: 30 }, (_, day) =>
  new Date(Date.now() + (day + 3) * 86_400_000).toISOString().slice(0, 10),
);
await Promise.all(
  dates.map(async (date) => {
    await maker("days/open", { date, setup });
    for (const seen of flavors) {
      await bistro("orders/set_tubs", { date, seen, change: { was: 0, now: 4 } });
    }
  }),
);

for (const [listed, washes, minutes] of [[[], 19, 485], [["nuts"], 38, 770]]) {
  await maker("allergens/update", { change: { was: [], now: listed } });
  const { lines } = await maker("run/sheet", { date: dates[0] });
  assert.equal(lines.length, 40 + washes);

  const began = performance.now();
  const { coming } = await bistro("days/calendar", {});
  const took = Math.round(performance.now() - began);
  console.log(`With [${listed}] listed, the list of days took ${took} ms.`);
  assert.ok(took < 1000);
  assert.deepEqual(
    coming.map((it) => [it.day.minutes_free, it.fitting.length]),
    dates.map(() => [800 - minutes, 40]),
  );
}

process.exit();
