#!/usr/bin/env node
// Saves a poster from the built page, and opens that file in Chromium. It has to play by itself,
// loop, and show the ink that the page did at the same moments. A page test can't open a download.
import assert from "node:assert/strict";
import { once } from "node:events";
import { existsSync, mkdtempSync, readFileSync, rmSync } from "node:fs";
import { createServer } from "node:http";
import { tmpdir } from "node:os";
import { extname, join } from "node:path";
import { setTimeout as sleep } from "node:timers/promises";
import { pathToFileURL } from "node:url";
import { launch } from "./support/chromium.mjs";

// The strokes of both letters cross, and the second word ripens first. In the other design it's
// held, the rest are one beat, and the pace makes most times fractions of a millisecond. Its
// full stop is underlined.
const designs = [
  "?say=x+t&order=1-0&thickness=18",
  "?say=x+t+_.&order=1-0-2&thickness=18&beats=1-2&holds=2-0&pace=1.5",
];
const posterName = "ink-caps-x-t.svg";
const scrubberStepMs = 50;
const restMs = 4000;
const patienceMs = 120_000;

const folder = mkdtempSync(join(tmpdir(), "poster-"));
const server = await serve(process.env.SITE);
const browser = launch(join(folder, "profile"));
try {
  for (const design of designs) await check(design);
} finally {
  await browser.close();
  server.close();
  rmSync(folder, { recursive: true, force: true, maxRetries: 10 });
}

async function check(design) {
  const page = await browser.open(`http://127.0.0.1:${server.address().port}/${design}`);
  await until("the page to load", () => page(() => document.querySelector(".totals") !== null));
  const ledger = await page(readLedger, scrubberStepMs);
  const poster = await browser.open(await savePoster(page));
  await until("the poster to load", () => poster(() => document.readyState === "complete"));
  await checkThatItLoops(poster, ledger[0].inCaps);
  await checkAgainstLedger(poster, ledger);
  rmSync(join(folder, posterName));
}

async function savePoster(page) {
  await browser.send("Browser.setDownloadBehavior", { behavior: "allow", downloadPath: folder });
  await page(() => document.querySelector(".keeping button").click());
  await until("the download", () => existsSync(join(folder, posterName)));
  return pathToFileURL(join(folder, posterName)).href;
}

// This only watches, in real time.
async function checkThatItLoops(poster, measure) {
  const stages = {
    "the crowd": (ink) => ink.inPuddles === 0 && ink.inCaps > 0.97 * measure,
    "the melt": (ink) => ink.inPuddles > 0 && ink.inCaps > 0,
    "the lettering": (ink) => ink.inCaps === 0 && ink.inPuddles > 0.97 * measure,
  };
  for (const stage of ["the crowd", "the melt", "the lettering", "the crowd", "the melt"]) {
    await until(stage, async () => stages[stage](await poster(readInk)));
  }
}

async function checkAgainstLedger(poster, ledger) {
  const measure = ledger[0].inCaps;
  assert(ledger.filter((row) => row.inCaps > 0 && row.inPuddles > 0).length >= 10);

  const loopMs = await poster(() => document.getElementById("melt").getSimpleDuration() * 1000);
  assert(Math.abs(loopMs - restMs - ledger.at(-1).ms) <= scrubberStepMs, `a loop is ${loopMs} ms`);
  await poster(() => document.documentElement.pauseAnimations());
  for (const loop of [0, 1, 2]) {
    for (const row of ledger) {
      // A millisecond is added, so that rounding can't put the start of a loop in the one before.
      const seconds = (loop * loopMs + row.ms + 1) / 1000;
      await poster((time) => document.documentElement.setCurrentTime(time), seconds);
      const shown = await poster(readInk);
      for (const place of ["inCaps", "inPuddles"]) {
        assert(
          Math.abs(shown[place] - row[place]) <= 0.03 * measure,
          `${row.ms} ms into loop ${loop}, ${place} is ${shown[place]} and not ${row[place]}`,
        );
      }
    }
  }
}

// Runs in the page. Scrubs from the start to the end, and reads the totals on the way.
async function readLedger(stepMs) {
  const scrubber = document.querySelector(".transport input");
  const rows = [];
  for (let stop = 0; stop <= 24; stop++) {
    const step = Math.round((scrubber.max * stop) / 24);
    scrubber.value = step;
    scrubber.dispatchEvent(new Event("input", { bubbles: true }));
    await new Promise(requestAnimationFrame);
    const figures = [...document.querySelectorAll(".totals dd")];
    const [inCaps, inPuddles] = figures.map((it) => Number(it.textContent.replace(/\D/g, "")));
    rows.push({ ms: step * stepMs, inCaps, inPuddles });
  }

  return rows;
}

// Runs in the poster. Finds the microlitres on show, by asking which points each shape fills.
async function readInk() {
  await new Promise(requestAnimationFrame);
  const step = 0.7;

  // The rows and columns are staggered, so that no level or upright edge takes a whole one at once.
  function pointsIn(path) {
    if (path.getBoundingClientRect().width === 0) return [];
    const box = path.getBBox();
    const found = [];
    for (let i = Math.floor(box.x / step); i * step < box.x + box.width; i++) {
      for (let j = Math.floor(box.y / step); j * step < box.y + box.height; j++) {
        const [x, y] = [i + (Math.abs(j * 0.618) % 1), j + (Math.abs(i * 0.618) % 1)];
        if (path.isPointInFill({ x: x * step, y: y * step })) found.push(`${i} ${j}`);
      }
    }

    return found;
  }

  // A hollow is 4 mm deep, and a cap covers 1.35 times as much of the wall as its ink will.
  const inkAtPoint = 4 * step * step;
  const ink = { inCaps: 0, inPuddles: 0 };
  for (const letter of document.getElementById("puddles").children) {
    const wet = new Set([...letter.querySelectorAll("path")].flatMap(pointsIn));
    ink.inPuddles += wet.size * inkAtPoint;
  }

  // A cap's own outline comes just after its shadow.
  for (const cap of document.querySelectorAll("#caps path:nth-of-type(2)")) {
    const points = pointsIn(cap).length;
    if (points === 0) continue;
    const scale = cap.getCTM().a / document.getElementById("caps").getCTM().a;
    ink.inCaps += (points * inkAtPoint * scale * scale) / 1.35;
  }

  return ink;
}

async function until(what, isSo) {
  const deadline = Date.now() + patienceMs;
  while (!(await isSo())) {
    assert(Date.now() < deadline, `gave up waiting for ${what}`);
    await sleep(100);
  }
}

async function serve(site) {
  const types = { ".html": "text/html", ".js": "text/javascript", ".css": "text/css" };
  const server = createServer((request, response) => {
    const path = request.url.split("?")[0];
    const file = join(site, path === "/" ? "index.html" : path);
    if (!existsSync(file)) return response.writeHead(404).end();
    response.writeHead(200, { "content-type": types[extname(file)] ?? "application/octet-stream" });
    response.end(readFileSync(file));
  });
  await once(server.listen(0, "127.0.0.1"), "listening");
  return server;
}
