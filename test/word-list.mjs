#!/usr/bin/env node
// Measures "Words in reach" in the built page, with each kind of scroll bar. A page test can't,
// since its browser hides them.
import { spawn } from "node:child_process";
import { once } from "node:events";
import { existsSync, mkdtempSync, readFileSync } from "node:fs";
import { rm } from "node:fs/promises";
import { createServer } from "node:http";
import { tmpdir } from "node:os";
import { extname, join } from "node:path";

const widths = [320, 360, 390, 560, 570, 800, 1280, 1366, 1920];
const heights = [568, 625, 720, 1080];
const types = { ".html": "text/html", ".js": "text/javascript", ".css": "text/css" };

const server = createServer((request, response) => {
  const file = join(process.env.SITE, request.url.startsWith("/?") ? "index.html" : request.url);
  if (!existsSync(file)) return response.writeHead(404).end();
  response.writeHead(200, { "content-type": types[extname(file)] ?? "" }).end(readFileSync(file));
}).listen(0, "127.0.0.1");
await once(server, "listening");

const profile = mkdtempSync(join(tmpdir(), "word-list-"));
const browser = spawn(
  process.env.CHROME_PATH || "chromium",
  ["--headless", "--no-sandbox", "--remote-debugging-pipe", `--user-data-dir=${profile}`],
  { stdio: ["ignore", "ignore", "ignore", "pipe", "pipe"], timeout: 240_000 },
);

// Chromium's replies come in order, since each is awaited, and each ends with a zero byte.
let unread = "", onReply;
browser.stdio[4].on("data", (chunk) => {
  const texts = (unread + chunk).split("\0");
  unread = texts.pop();
  for (const message of texts.map((text) => JSON.parse(text))) if (message.id) onReply(message);
});
browser.on("exit", () => onReply({ error: "Chromium has gone" }));

async function send(method, params, sessionId) {
  browser.stdio[3].write(JSON.stringify({ id: 1, method, params, sessionId }) + "\0");
  const { result, error } = await new Promise((resolve) => (onReply = resolve));
  if (error || result.exceptionDetails) throw new Error(JSON.stringify(error ?? result));
  return result;
}

// These two run in the page.
async function openList() {
  while (!document.querySelector(".launch button")) await new Promise(requestAnimationFrame);
  [...document.querySelectorAll("button")].find((it) => it.innerText.startsWith("Go back")).click();
  while (!document.querySelector("[role=tab]")) await new Promise(requestAnimationFrame);
  document.querySelector("[role=tab]:last-child").click();
}

async function faults(hasBars) {
  const all = (selector) => [...document.querySelectorAll(selector)];
  while (all("tbody tr").length === 0) await new Promise(requestAnimationFrame);
  for (const box of all("html, .panel")) box.scrollTop = box.scrollHeight;

  // This is the widest word that any sea could spell.
  all("tbody button")[1].textContent = "MORROW";

  // An observer allows for every box that clips, and for the scroll bars.
  const parts = all("th span, tbody tr");
  const seen = await new Promise((resolve) => {
    const observer = new IntersectionObserver(resolve);
    for (const part of parts) observer.observe(part);
  });
  const whole = seen.filter((it) => it.intersectionRatio > 0.995).map((it) => it.target.innerText);
  const cut = all("html, .panel, .notebook, [role=tablist], [role=tabpanel], .data-table, th span, td")
    .filter((it) => it.scrollWidth > it.clientWidth);
  const [list] = all(".data-table");
  return [
    list.offsetWidth > list.clientWidth !== hasBars && "the scroll bars are of the wrong kind",
    ...["Word", "Points", "Gives away", "BONES\t17\t11", "MORROW\t17\t11", "ONSET\t17\t11"]
      .map((text) => !whole.includes(text) && `${text} isn't whole`),
    cut.length > 0 && `${cut.length} boxes are too narrow for what's in them`,
  ].filter(Boolean);
}

// In sea 140, this sweep puts 37 words in reach.
const dive = { sea: 140, rival: "glass", moves: [{ shine: { x: 840, y: 200 } }] };

try {
  for (const hasBars of [true, false]) {
    const { targetId } = await send("Target.createTarget", { url: "about:blank" });
    const { sessionId } = await send("Target.attachToTarget", { targetId, flatten: true });
    const tab = (method, params) => send(method, params, sessionId);
    const run = async (expression) =>
      (await tab("Runtime.evaluate", { expression, awaitPromise: true, returnByValue: true })).result.value;
    const resize = (width, height) =>
      tab("Emulation.setDeviceMetricsOverride", { width, height, deviceScaleFactor: 1, mobile: !hasBars });

    await resize(800, 600);
    await tab("Emulation.setTouchEmulationEnabled", { enabled: !hasBars });
    await tab("Page.enable");
    await tab("Page.addScriptToEvaluateOnNewDocument", {
      source: `localStorage.dive = '${JSON.stringify(dive)}'; (${openList})()`,
    });
    await tab("Page.navigate", { url: `http://127.0.0.1:${server.address().port}/?sea=140` });
    for (const width of widths) {
      for (const height of heights) {
        await resize(width, height);
        const found = await run(`(${faults})(${hasBars})`);
        if (found.length === 0) continue;
        console.log(`${width} by ${height}, ${hasBars ? "mouse" : "touch"}: ${found.join("; ")}`);
        process.exitCode = 1;
      }
    }

    await send("Target.closeTarget", { targetId });
  }
} finally {
  server.close();

  // A browser that's killed leaves helpers behind, which go on writing to its profile.
  await Promise.all([once(browser, "close"), send("Browser.close")]);
  await rm(profile, { recursive: true, force: true, maxRetries: 10 });
}
