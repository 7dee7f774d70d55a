#!/usr/bin/env node
// Checks that the chosen prediction stands out. Scenes can't turn on forced colors, as a Windows
// contrast theme does, so this drives Chromium itself. It's skipped if there's no `chromium`.
import assert from "node:assert/strict";
import { spawn, spawnSync } from "node:child_process";
import { writeFileSync } from "node:fs";
import { setTimeout as sleep } from "node:timers/promises";

if (spawnSync("chromium", ["--version"]).status !== 0) {
  writeFileSync(process.env.SKIP_FILE, "There's no chromium on the PATH.");
  process.exit(0);
}

const [email, password] = ["ann@example.com", "a-password"];
const server = spawn(process.env.PROGRAM, {
  env: { ...process.env, ADMIN_EMAIL: email, ADMIN_PASSWORD: password },
  stdio: "ignore",
  timeout: 120_000,
});

// Chromium's own sandbox won't start as root, and it only opens this app.
const browser = spawn(
  "chromium",
  ["--headless", "--no-sandbox", "--remote-debugging-pipe", "--user-data-dir=profile"],
  { stdio: ["ignore", "ignore", "ignore", "pipe", "pipe"], timeout: 120_000 },
);

// The DevTools protocol is JSON, with a zero byte after each message.
const awaited = new Map();
let lastId = 0, unread = "", sessionId;
browser.stdio[4].setEncoding("utf8").on("data", chunk => {
  const messages = (unread + chunk).split("\0");
  unread = messages.pop();
  for (const message of messages.map(text => JSON.parse(text))) awaited.get(message.id)?.(message);
});

async function send(method, params = {}) {
  const id = ++lastId;
  browser.stdio[3].write(JSON.stringify({ id, sessionId, method, params }) + "\0");
  const { result, error } = await new Promise(resolve => awaited.set(id, resolve));
  assert(!error, `${method}: ${error?.message}`);
  return result;
}

async function inPage(code, ...args) {
  const expression = `(${code})(...${JSON.stringify(args)})`;
  const reply =
    await send("Runtime.evaluate", { expression, returnByValue: true, awaitPromise: true });
  assert(!reply.exceptionDetails, reply.exceptionDetails?.exception?.description);
  return reply.result.value;
}

// Tries until `ask` gives a true value, and returns that.
async function waitFor(what, ask) {
  let failure;
  for (let tries = 0; tries < 400; tries++) {
    const answer = await ask().catch(error => void (failure = error));
    if (answer) return answer;
    await sleep(50);
  }

  throw new Error(`Gave up waiting for ${what}`, { cause: failure });
}

// Returns the middle of an element, once it's in view and would get a click there. A screen that
// the server has drawn may be hidden until the page's script takes it over.
function find(selector, text) {
  return waitFor(`${selector} ${text ?? ""}`, () => inPage((selector, text) => {
    const found = [...document.querySelectorAll(selector)]
      .find(it => !it.disabled && (text === null || it.textContent.trim() === text));
    if (!found || document.readyState !== "complete") return false;
    found.scrollIntoView({ block: "center", behavior: "instant" });
    const { x, y, width, height } = found.getBoundingClientRect();
    const middle = { x: x + width / 2, y: y + height / 2 };
    return found.contains(document.elementFromPoint(middle.x, middle.y)) && middle;
  }, selector, text));
}

async function click(selector, text) {
  const point = await find(selector, text);
  for (const type of ["mousePressed", "mouseReleased"]) {
    await send("Input.dispatchMouseEvent", { type, ...point, button: "left", clickCount: 1 });
  }
}

async function openMoveForm() {
  await waitFor("the server", async () => (await fetch(`${process.env.URL}/healthz`)).ok);
  const { targetId } = await send("Target.createTarget", { url: process.env.URL });
  ({ sessionId } = await send("Target.attachToTarget", { targetId, flatten: true }));
  for (const [name, text] of Object.entries({ email, password })) {
    await click(`input[name=${name}]`);
    await send("Input.insertText", { text });
  }

  for (const label of ["Sign in", "Open a game", "Add a robot", "Start the game"]) {
    await click("button", label);
  }

  // With a grain of her own to pop now, 0 is faint.
  await click("[aria-label='One more to pop now']");
  await find(".too-low", "0");
}

function setTheme(forcedColors, scheme) {
  return send("Emulation.setEmulatedMedia", {
    features: [
      { name: "forced-colors", value: forcedColors },
      { name: "prefers-color-scheme", value: scheme },
    ],
  });
}

// How much of each number's box has WCAG's 3:1 contrast with the card, from 0 to 1. This goes by a
// picture, since two styles can differ and still be painted alike.
async function inkShares() {
  await find(".numbers");
  const { data } = await send("Page.captureScreenshot");
  return inPage(async png => {
    const bytes = Uint8Array.from(atob(png), char => char.charCodeAt(0));
    const picture = await createImageBitmap(new Blob([bytes]));
    const canvas = new OffscreenCanvas(picture.width, picture.height).getContext("2d");
    canvas.drawImage(picture, 0, 0);
    const luminances = ({ x, y, width, height }) => {
      const rgba = [...canvas.getImageData(x, y, width, height).data].map(it => (it / 255) ** 2.2);
      return Array.from({ length: rgba.length / 4 }, (_, i) => {
        return 0.2126 * rgba[4 * i] + 0.7152 * rgba[4 * i + 1] + 0.0722 * rgba[4 * i + 2];
      });
    };

    const grid = document.querySelector(".numbers").getBoundingClientRect();
    const [card] = luminances({ x: grid.x - 8, y: grid.y, width: 1, height: 1 });
    const contrast = pixel => (Math.max(pixel, card) + 0.05) / (Math.min(pixel, card) + 0.05);
    return [...document.querySelectorAll(".numbers label")].map(number => {
      const box = luminances(number.getBoundingClientRect());
      return box.filter(pixel => contrast(pixel) >= 3).length / box.length;
    });
  }, data);
}

// All that can set a number apart if its colors don't, and that a faint one doesn't use already.
function shapes() {
  return inPage(() => [...document.querySelectorAll(".numbers span")].map(number => {
    const style = getComputedStyle(number);
    return [style.borderRadius, style.borderWidth, style.fontSize, style.textDecorationLine].join();
  }));
}

async function expectStandsOut(chosen, where) {
  const [ink, shape] = [await inkShares(), await shapes()];
  const strong = [...ink.keys()].filter(number => ink[number] > ink[chosen] / 2);
  const alike = [...shape.keys()].filter(number => shape[number] === shape[chosen]);
  assert.deepEqual(strong, [chosen], `${where}, ${chosen} is chosen, and ${strong} stand out alike`);
  assert.deepEqual(alike, [chosen], `${where}, ${chosen} is chosen, and ${alike} have one shape`);
}

try {
  await openMoveForm();
  for (const forcedColors of ["none", "active"]) {
    for (const scheme of ["light", "dark"]) {
      await setTheme(forcedColors, scheme);
      const theme = `In the ${scheme} theme with forced-colors: ${forcedColors}`;
      for (const chosen of [6, 5, 4, 3, 2, 1, 0]) {
        await click(`[aria-label='Predict ${chosen}']`);
        await expectStandsOut(chosen, `${theme}, with the focus`);
        await click("h1");
        await expectStandsOut(chosen, `${theme}, without the focus`);
      }
    }
  }

  await click("button", "Lock it in");
  await find(".outcomes");
  const results = await inPage(() => document.querySelector(".outcomes").innerText);
  assert.match(results, /Admin\s+(\+1 point\s+)?said 0,/);
} finally {
  browser.kill();
  server.kill();
}
