#!/usr/bin/env node
// Sets a best score in the built page, kills the browser, and opens the game again. A page test
// can't do this, since it's the browser's own disk writes that a kill cuts short.
import assert from "node:assert/strict";
import { spawn } from "node:child_process";
import { once } from "node:events";
import { mkdtempSync, readFileSync, rmSync } from "node:fs";
import { createServer } from "node:http";
import { tmpdir } from "node:os";
import { extname, join } from "node:path";
import { setTimeout as sleep } from "node:timers/promises";

const { SITE, CHROME_PATH = "chromium" } = process.env;
const types = { ".html": "text/html", ".js": "text/javascript", ".css": "text/css" };

function serve(request, response) {
  const path = request.url === "/" ? "/index.html" : request.url;
  try {
    const body = readFileSync(join(SITE, path));
    response.writeHead(200, { "content-type": types[extname(path)] ?? "" }).end(body);
  } catch {
    response.writeHead(404).end();
  }
}

// Opens the game, and kills the browser once `steps` is done. `steps` is given a way to run a
// function in the page.
async function inBrowser(profile, steps) {
  const flags = ["--headless", "--no-sandbox", "--disable-gpu", "--remote-debugging-pipe"];
  const browser = spawn(CHROME_PATH, [...flags, `--user-data-dir=${profile}`], {
    detached: true,
    stdio: ["ignore", "ignore", "ignore", "pipe", "pipe"],
  });
  const exited = once(browser, "exit");
  const [commands, replies] = browser.stdio.slice(3);
  let unread = "", lastId = 0;
  replies.on("error", () => {}).on("data", (bytes) => {
    const messages = (unread + bytes).split("\0");
    unread = messages.pop();
    for (const message of messages.map(JSON.parse)) replies.emit(`reply ${message.id}`, message);
  });

  async function send(method, params, sessionId) {
    commands.write(JSON.stringify({ id: ++lastId, method, params, sessionId }) + "\0");
    const [reply] = await once(replies, `reply ${lastId}`, { signal: AbortSignal.timeout(120_000) });
    assert.equal(reply.error ?? reply.result.exceptionDetails, undefined);
    return reply.result;
  }

  try {
    const { targetId } = await send("Target.createTarget", { url: "about:blank" });
    const { sessionId } = await send("Target.attachToTarget", { targetId, flatten: true });
    await send("Page.enable", {}, sessionId);
    await send("Page.addScriptToEvaluateOnNewDocument", { source: `(${helpers})()` }, sessionId);
    await send("Page.navigate", { url: `http://127.0.0.1:${server.address().port}/` }, sessionId);
    await steps(async (code) => {
      const call = { expression: `(${code})()`, awaitPromise: true, returnByValue: true };
      return (await send("Runtime.evaluate", call, sessionId)).result.value;
    });
  } finally {
    process.kill(-browser.pid, "SIGKILL");
    await exited;
  }
}

// This runs in the page. It takes over the frames, so that a match is quick and presses are exact.
function helpers() {
  const waiting = new Map();
  let now = 0, lastId = 0;
  window.requestAnimationFrame = (callback) => (waiting.set(++lastId, callback), lastId);
  window.cancelAnimationFrame = (id) => waiting.delete(id);
  window.frame = async (ticks) => {
    now += 25 * ticks;
    for (const [id, callback] of [...waiting]) if (waiting.delete(id)) callback(now);
    await new Promise((resolve) => setTimeout(resolve));
  };

  // Gives the element once it has some text, or null after 10 seconds.
  window.shown = async (selector) => {
    for (const end = Date.now() + 10_000; Date.now() < end; await frame(0)) {
      if (document.querySelector(selector)?.textContent) return document.querySelector(selector);
    }
    return null;
  };
}

async function playMatch() {
  (await shown(".kick-off")).click();
  const button = await shown("#stand");
  await frame(0);
  for (let tick = 0; tick < 432; tick++) {
    if ([0, 43, 393, 431].includes(tick)) button.click();
    await frame(1);
  }
  for (let tick = 432; tick < 3600; tick += 4) await frame(4);
  return (await shown("#result")).textContent;
}

async function readMenu() {
  const best = await shown("#best-puddle_lane");
  return { best: best?.textContent, stars: document.querySelectorAll(".venue .won").length };
}

const server = createServer(serve).listen(0, "127.0.0.1");
await once(server, "listening");
const profile = mkdtempSync(join(tmpdir(), "wave-"));
try {
  await inBrowser(profile, async (run) => {
    assert.equal(await run(playMatch), "5 laps");
    await sleep(2000);
  });
  await inBrowser(profile, async (run) => {
    assert.deepEqual(await run(readMenu), { best: "5 laps", stars: 1 });
  });
} finally {
  server.close();
  rmSync(profile, { recursive: true, force: true, maxRetries: 5 });
}
