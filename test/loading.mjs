#!/usr/bin/env node
// Opens each screen of the built server in Chromium, through a connection that fails as the page
// loads. Scenes can't show this, since their server doesn't draw the first screen.
//
// Minutes pass by moving the browser's clock. With REAL_TIME set, they really pass.
import assert from "node:assert/strict";
import { spawn, spawnSync } from "node:child_process";
import { once } from "node:events";
import fs from "node:fs";
import http from "node:http";
import os from "node:os";
import path from "node:path";
import { setTimeout as sleep } from "node:timers/promises";

const { PROGRAM, PORT, REAL_TIME, SKIP_FILE, CHROME_PATH = "chromium" } = process.env;
const minute = 60_000;

if (spawnSync(CHROME_PATH, ["--version"]).status !== 0) {
  fs.writeFileSync(SKIP_FILE, "Chromium doesn't start.");
  process.exit(0);
}

async function until(what, condition) {
  for (let tries = 0; tries < 600; tries++) {
    if (await condition()) return;
    await sleep(100);
  }
  assert.fail(`Gave up waiting for ${what}.`);
}

const folder = fs.mkdtempSync(path.join(os.tmpdir(), "loading-"));
const admin = { email: "admin@example.com", password: "a-long-password" };
const server = spawn(PROGRAM, {
  env: { PORT, DATA: `${folder}/data`, ADMIN_EMAIL: admin.email, ADMIN_PASSWORD: admin.password },
  stdio: "ignore",
});
const chromium = spawn(
  CHROME_PATH,
  ["--headless", "--no-sandbox", "--remote-debugging-pipe", `--user-data-dir=${folder}/browser`],
  { stdio: ["ignore", "ignore", "ignore", "pipe", "pipe"] },
);

let cookies = [];

async function call(name, args) {
  const reply = await fetch(`http://127.0.0.1:${PORT}/_calls/${name}`, {
    method: "POST",
    headers: {
      "content-type": "application/json",
      "idempotency-key": crypto.randomUUID(),
      "sec-fetch-site": "same-origin",
      cookie: cookies.join("; "),
    },
    body: JSON.stringify(args),
  });
  const body = await reply.text();
  assert(reply.ok, `${name}: ${body}`);
  cookies.push(...reply.headers.getSetCookie().map(cookie => cookie.split(";")[0]));
  return body && JSON.parse(body);
}

// Chilmari is falling and below danger, and will be overdue in 3 minutes. Returns its id.
async function listChilmari() {
  await until("the server", () => fetch(`http://127.0.0.1:${PORT}/healthz`).catch(() => false));
  await call("account/sign_in", admin);
  const details = { name: "Chilmari", district: "Kurigram", danger_mark: 23.25, fresh_hours: 1 };
  const gauge_id = await call("gauges/add", { details });
  const [person] = await call("people/list", {});
  await call("volunteers/assign", { gauge_id, person_id: person.id });
  for (const [age, level] of [[240, 22.4], [57, 22.3]]) {
    const observed_at = new Date(Date.now() - age * minute).toISOString();
    await call("readings/report", { gauge_id, level, observed_at, is_checked: true });
  }
  return gauge_id;
}

// Chromium's DevTools protocol, whose messages each end with a zero.
const waiting = [];
let unread = "";
chromium.stdio[4].setEncoding("utf8").on("data", text => {
  const messages = (unread + text).split("\0");
  unread = messages.pop();
  for (const message of messages.map(it => JSON.parse(it))) waiting[message.id]?.(message);
});

async function command(method, params, sessionId) {
  const reply = await new Promise(resolve => {
    const id = waiting.push(resolve) - 1;
    chromium.stdio[3].write(JSON.stringify({ id, method, params, sessionId }) + "\0");
  });
  assert(!reply.error, `${method}: ${reply.error?.message}`);
  return reply.result;
}

// Holds each request, and each piece of a reply, while its kind isn't among those that get through.
async function connection(kinds) {
  const held = new Set();
  const proxy = http.createServer((request, response) => {
    const { url, method, headers } = request;
    const kind = { assets: "scripts", _calls: "calls" }[url.split("/")[1]] ?? "document";
    const when = step => (kinds.includes(kind) ? step() : held.add(() => when(step)));
    when(() => {
      const onward = http.request({ host: "127.0.0.1", port: PORT, path: url, method, headers });
      request.pipe(onward).on("error", () => response.destroy());
      onward.on("response", reply => {
        response.writeHead(reply.statusCode, reply.headers).flushHeaders();
        reply.on("data", piece => when(() => response.write(piece)));
        reply.on("end", () => when(() => response.end())).on("error", () => response.destroy());
      });
    });
  });
  await once(proxy.listen(0, "127.0.0.1").unref(), "listening");
  return {
    origin: `http://127.0.0.1:${proxy.address().port}`,
    allow(newKinds) {
      kinds = newKinds;
      for (const step of [...held]) held.delete(step) && step();
    },
  };
}

async function open(address, kinds) {
  const { origin, allow } = await connection(kinds);
  const { targetId } = await command("Target.createTarget", { url: "about:blank", newWindow: true });
  const { sessionId } = await command("Target.attachToTarget", { targetId, flatten: true });
  const run = async expression =>
    (await command("Runtime.evaluate", { expression }, sessionId)).result.value;
  for (const cookie of cookies) {
    const [name, value] = cookie.split(/=(.*)/);
    await command("Network.setCookie", { name, value, url: origin }, sessionId);
  }
  await command("Page.navigate", { url: origin + address }, sessionId);
  await until(`the document at ${address}`, () => run("document.readyState != 'loading'"));
  return {
    allow,
    text: () => run("document.body.innerText"),
    async pass(time) {
      if (REAL_TIME) return sleep(time);
      await sleep(3000); // for whatever gets through to come
      await run(`Date.now = (now => () => now() + ${time})(Date.now)`);
    },
  };
}

const reassuring = /Below danger|22\.30 m \d+ min ago|falling at every|Nobody needs a call/g;

// Each of these is what gets through at first, and what does 5 minutes later.
const everything = ["document", "scripts", "calls"];
const loads = [
  [["document"], []],
  [["document"], ["scripts"]],
  [["document", "calls"], ["scripts"]],
  [["document", "scripts"], []],
  [everything, []],
  // The server's clock has to move too for these.
  ...(REAL_TIME ? [[["document"], everything], [["document", "calls"], everything]] : []),
];

async function check(address, first, later) {
  const name = `${address} with [${first}] and then [${later}]`;
  const page = await open(address, first);
  if (first === everything) {
    await until(`${name} to load`, async () => (await page.text()).match(reassuring));
    page.allow(later);
  }

  await page.pass(5 * minute);
  page.allow(later);
  if (first === everything || later === everything) {
    await until(`${name} to be overdue`, async () => /Overdue/.test(await page.text()));
  } else {
    await sleep(12_000); // for the scripts to start, and the page's clock to tick
  }

  const stale = (await page.text()).match(reassuring);
  assert(!stale, `${name} says: ${stale}`);
}

try {
  const addresses = ["/", `/gauges/${await listChilmari()}`, "/report", "/calls"];
  const checks = addresses.flatMap(address => loads.map(load => check(address, ...load)));
  for (const { reason } of await Promise.allSettled(checks)) {
    if (!reason) continue;
    console.error(reason.message);
    process.exitCode = 1;
  }
} finally {
  await Promise.all([server, chromium].map(child => child.kill() && once(child, "exit")));
  await fs.promises.rm(folder, { recursive: true, force: true, maxRetries: 10 });
}
process.exit();
