#!/usr/bin/env node
// Has a large team earn more marks than one request could hold in memory, and then opens the Team
// screen and one volunteer's squares. Every text is as long as it may be, so that fewer marks are needed.
import assert from "node:assert/strict";
import { spawn } from "node:child_process";
import { createInterface } from "node:readline";
import { setTimeout as sleep } from "node:timers/promises";

const [volunteers, roundsEach, marksPerRound] = [100, 100, 3];
const password = "a-long-password";
const settings = { ADMIN_EMAIL: "admin@example.com", ADMIN_PASSWORD: password, SMTP: "log" };
const server = spawn(process.env.PROGRAM, {
  env: { ...process.env, ...settings },
  stdio: ["ignore", "ignore", "pipe"],
  timeout: 300_000,
});

// The server logs each mail, with its address on one line and its link on the next.
const codes = new Map();
let mailedTo;
createInterface(server.stderr).on("line", (line) => {
  mailedTo = line.match(/mail: not sent, to "(.+?)"/)?.[1] ?? mailedTo;
  const code = line.match(/mail: +\S+\/reset#(\w+)/)?.[1];
  if (code) codes.set(mailedTo, code);
});

async function eventually(look) {
  for (let tries = 0; tries < 1_000; tries++) {
    const found = await look();
    if (found) return found;
    await sleep(20);
  }
  assert.fail("the server didn't start, or sent no mail");
}

function client() {
  let cookie = "";
  return async (name, args = {}) => {
    const reply = await fetch(`${process.env.URL}/_calls/${name}`, {
      method: "POST",
      headers: { cookie, "content-type": "application/json", "idempotency-key": crypto.randomUUID() },
      body: JSON.stringify(args),
    });
    cookie = reply.headers.getSetCookie().map((set) => set.split(";")[0]).join("; ") || cookie;
    const body = await reply.text();
    assert.equal(reply.status, 200, `${name}: ${reply.status} ${body}`);
    return JSON.parse(body);
  };
}

async function invited(editor, name) {
  const [call, email] = [client(), `${name}@example.com`];
  await editor("people/invite", { name, email, role: "volunteer" });
  await call("reset/set_password", { code: await eventually(() => codes.get(email)), password });
  await call("account/sign_in", { email, password });
  return call;
}

// Each of these characters takes four bytes.
const longest = (start) => start + "🐉".repeat(60 - start.length);

async function slipOnEverything(call) {
  for (let round = 1; round <= roundsEach; round++) {
    await call("practice/start");
    for (let step = 0; step < marksPerRound; step++) {
      await call("practice/answer", { turn: { round, step }, typed: longest("s") });
    }
  }
}

try {
  await eventually(() => fetch(`${process.env.URL}/healthz`).then((reply) => reply.ok, () => false));
  const editor = client();
  await editor("account/sign_in", { email: settings.ADMIN_EMAIL, password });
  const changes = [{ from: "c", to: "g" }, { from: "p", to: "b" }];
  for (const text of ["c", "p"].map(longest)) {
    await editor("triggers/add", { trigger: { text, meaning: text, kinds: ["masculine"], changes } });
    await editor("vocabulary/add", { word: { text, meaning: text } });
  }

  const team = [];
  for (let i = 0; i < volunteers; i++) team.push(await invited(editor, `volunteer${i}`));
  await Promise.all(team.map(slipOnEverything));

  const overview = await editor("team/overview", { period: "all_time" });
  const marksEach = roundsEach * marksPerRound;
  assert.equal(overview.report.grid.overall.total.asked, volunteers * marksEach);
  assert.equal(overview.report.letter_slips, volunteers * roundsEach);
  assert.deepEqual(overview.report.types.map((row) => [row.mutation, row.other]), [["soft", volunteers * marksEach]]);
  assert.deepEqual(overview.shared.map((spot) => [spot.topic, spot.names.length]), [[{ mutation: "soft" }, volunteers]]);
  assert.equal(overview.volunteers.filter((her) => her.score.asked === marksEach).length, volunteers);

  const { id } = overview.volunteers.find((her) => her.name === "volunteer0");
  const { grid } = (await editor("team/volunteer", { id, period: "all_time" })).report;
  assert.equal(grid.rows.length * grid.letters.length, 4);
  for (const { trigger, scores } of grid.rows) {
    for (const [i, letter] of grid.letters.entries()) {
      const list = await editor("squares/answers", { volunteer_id: id, square: { trigger, letter }, period: "all_time" });
      assert.deepEqual([list.score, list.latest.length], [scores.letters[i], 10]);
    }
  }
} finally {
  server.kill();
}
