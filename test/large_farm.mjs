#!/usr/bin/env node
// Gives the built server the longest paste that it takes, and a farmer with 200 fields that were
// planted as long ago as is allowed. Their screens have to come back whole, and soon. So do the
// advisers', after a stranger has joined and shared as many fields as the server will take.
import assert from "node:assert/strict";
import { spawn } from "node:child_process";
import { randomUUID } from "node:crypto";
import { setTimeout as sleep } from "node:timers/promises";

const { PROGRAM, URL: site } = process.env;
const admin = { email: "admin@example.com", password: "a-long-password" };
const server = spawn(PROGRAM, [], {
  env: { ...process.env, ADMIN_EMAIL: admin.email, ADMIN_PASSWORD: admin.password, SMTP: "log" },
  timeout: 120_000,
});
let cookie = "";
let log = "";
for (const output of [server.stdout, server.stderr]) output.on("data", (text) => (log += text));

async function call(name, args = {}) {
  const reply = await fetch(`${site}/_calls/${name}`, {
    method: "POST",
    headers: { "content-type": "application/json", "idempotency-key": randomUUID(), origin: site, cookie },
    body: JSON.stringify(args),
  });
  const body = await reply.text();
  assert(reply.ok, `${name} got ${reply.status}: ${body}`);
  cookie = reply.headers.get("set-cookie")?.split(";")[0] ?? cookie;
  return body ? JSON.parse(body) : null;
}

async function timed(name, args) {
  const start = performance.now();
  const result = await call(name, args);
  const ms = Math.round(performance.now() - start);
  console.log(`${name}: ${ms} ms`);
  assert(ms < 5_000, `${name} took too long`);
  return result;
}

async function untilServing() {
  for (let tries = 0; tries < 300; tries++) {
    if (await fetch(`${site}/healthz`).then((reply) => reply.ok, () => false)) return;
    await sleep(100);
  }
  assert.fail("the server didn't start");
}

async function join(name) {
  const account = { name, email: `${name}@example.com`, password: "a-long-password" };
  await call("account/join", account);
  for (let tries = 0; tries < 300; tries++) {
    const code = log.match(/mail: +(\w+-\w+-\w+)/)?.[1];
    if (code) return call("account/join", { ...account, code });
    await sleep(100);
  }
  assert.fail("no code was mailed");
}

try {
  await untilServing();
  await call("account/sign_in", admin);
  const today = Date.parse((await call("account/me")).today);
  const daysAgo = (days) => new Date(today - days * 86_400_000).toISOString().slice(0, 10);

  // Each line has 17 bytes, and adds 20 degree days. That's 16 years of history.
  const lines = Array.from({ length: Math.floor(100_000 / 17) }, (_, i) => `${daysAgo(i)},80,60\n`);
  const inCelsius = `${"x,".repeat(49_989)}(C)\n${lines[0]}`;
  await assert.rejects(call("weather/paste", { text: inCelsius }), /got 400.*Celsius.*Fahrenheit/);
  assert.equal((await timed("weather/paste", { text: lines.join("") })).added, lines.length);

  assert.equal(await timed("weather/days_without_history"), 0);

  const stages = Array.from({ length: 20 }, (_, i) => ({ name: `Stage ${i}`, starts_at: 985 * i }));
  const crop_id = await call("crops/add", { crop: { name: "Corn", base: 50, cap: 86, stages } });
  const described = (signs) => {
    const rows = stages.map((stage, id) => ({ id, stage: { ...stage, signs } }));
    return { name: "Corn", base: 50, cap: 86, stages: rows };
  };
  const change = { was: described(""), now: described("x".repeat(200)) };
  assert.deepEqual(await timed("crops/update", { id: crop_id, change }), change.now);

  for (let last_stage = 0; last_stage < 20; last_stage++) {
    await call("tips/post", { tip: { crop_id, first_stage: 0, last_stage, title: `Tip ${last_stage}` } });
    const tip = { crop_id, first_stage: 15, last_stage: 15, title: "Soon", body: "x".repeat(2_000) };
    await call("tips/post", { tip });
  }

  // This leaves a day's room, in case midnight passes meanwhile.
  const wanted = { name: "North", crop_id, planted_on: daysAgo(729) };
  let id;
  for (let count = 0; count < 200; count++) id = await call("fields/add", { wanted });

  // 14,580 degree days is in stage 14, which leaves six tips for each field.
  const fields = await timed("standings/mine");
  assert.deepEqual(fields.map((field) => field.warmth), Array(200).fill(729 * 20));
  assert.equal((await timed("advice/mine")).length, 200 * 6);
  assert.equal((await timed("season/of_field", { id })).days.at(-1).warmth, 729 * 20);

  // Stage 15 is 195 degree days off, which takes ten days.
  const inTenDays = { day: daysAgo(-10), is_at_recent_pace: false };
  assert.deepEqual((await timed("upcoming/for_field", { id })).map((tip) => tip.date), Array(20).fill(inTenDays));

  // One field is reported as just begun on every day that it has grown.
  for (let days = 729; days >= 0; days--) {
    await call("observations/report", { id, crop_id, seen: { day: daysAgo(days), stage: 1 } });
  }
  assert.deepEqual((await timed("season/of_field", { id })).milestones[1].arrival, { reached: daysAgo(0) });

  // There's room for ten seasons of that farm, and no more.
  await join("stranger");
  const shared = { wanted: { ...wanted, is_shared: true } };
  for (let count = 0; count < 2_000; count += 20) {
    await Promise.all(Array.from({ length: 20 }, () => call("fields/add", shared)));
  }
  await assert.rejects(call("fields/add", shared), /got 400.*Delete/);
  assert.equal((await timed("standings/mine")).length, 2_000);
  assert.equal((await timed("advice/mine")).length, 2_000 * 6);
  const upcoming = await timed("upcoming/mine");
  assert.deepEqual(upcoming.map((tip) => tip.rows.length), Array(20).fill(2_000));
  assert.deepEqual(upcoming[0].rows[0].date, inTenDays);

  await call("account/sign_in", admin);
  assert.equal((await timed("shared_fields/list")).length, 2_000);
  await call("fields/add", { wanted });

  // Six tips are due in each shared field, and twenty are coming up. The admin's own are private.
  const tips = await timed("tips/list");
  const total = (name) => tips.reduce((sum, tip) => sum + tip.counts[name], 0);
  assert.deepEqual(["due", "done", "coming_up"].map(total), [2_000 * 6, 0, 2_000 * 20]);
  const [lasting, soon] = ["Tip 19", "Soon"].map((title) => tips.find((tip) => tip.title === title));
  assert.equal((await timed("reach/of_tip", { id: lasting.id })).length, 2_000);

  // Disabling the stranger clears the lists.
  const stranger = (await call("people/list")).find((person) => person.name === "stranger");
  for (const [is_disabled, listed] of [[true, 0], [false, 2_000]]) {
    await timed("people/set_disabled", { id: stranger.id, is_disabled });
    assert.equal((await timed("shared_fields/list")).length, listed);
    assert.equal((await timed("reach/of_tip", { id: soon.id })).length, listed);
  }
} finally {
  server.kill();
}
