#!/usr/bin/env node
// Wins trays on the built page in Chromium, having lost the connection just after it loaded, and
// takes the offer of less soap. A page test can't do this, since its worker needs no network.
import assert from "node:assert/strict";
import { spawn } from "node:child_process";
import { once } from "node:events";
import fs from "node:fs";
import http from "node:http";
import os from "node:os";
import path from "node:path";
import { setTimeout as sleep } from "node:timers/promises";

const types = { ".html": "text/html", ".js": "text/javascript", ".svg": "image/svg+xml" };

const names = ["chromium", "chromium-browser", "google-chrome"];
const chromium =
  process.env.CHROME_PATH ||
  process.env.PATH.split(path.delimiter)
    .flatMap(folder => names.map(name => path.join(folder, name)))
    .find(file => fs.existsSync(file));

// Serves the site until `cut` is given a function, which then gets each request.
async function serve() {
  let lost;
  const server = http.createServer((request, response) => {
    if (lost) return lost(request);
    const file = path.join(process.env.SITE, request.url === "/" ? "index.html" : request.url);
    if (!fs.existsSync(file)) return response.writeHead(404).end();
    response.writeHead(200, { "content-type": types[path.extname(file)] });
    response.end(fs.readFileSync(file));
  });

  await once(server.listen(0, "127.0.0.1"), "listening");
  return {
    address: `http://127.0.0.1:${server.address().port}/`,
    cut: how => (lost = how),
    close: () => server.close().closeAllConnections(),
  };
}

// A browser that has never seen the page. `send` speaks the DevTools protocol to its one tab.
async function openBrowser() {
  const profile = fs.mkdtempSync(path.join(os.tmpdir(), "first-breath-"));

  // It only ever loads our own page, and its sandbox doesn't start in a container.
  const flags = ["--headless", "--no-sandbox", "--remote-debugging-pipe"];
  const stdio = ["ignore", "ignore", "ignore", "pipe", "pipe"];
  const browser = spawn(chromium, [...flags, `--user-data-dir=${profile}`], { stdio });
  const waiting = [];
  let unread = "";
  browser.stdio[4].on("data", data => {
    const messages = (unread + data).split("\0");
    unread = messages.pop();
    for (const { id, result } of messages.map(text => JSON.parse(text))) waiting[id]?.(result);
  });

  const call = (method, params, sessionId) =>
    new Promise(resolve => {
      const id = waiting.push(resolve) - 1;
      browser.stdio[3].write(JSON.stringify({ id, method, params, sessionId }) + "\0");
    });

  const { targetId } = await call("Target.createTarget", { url: "about:blank" });
  const { sessionId } = await call("Target.attachToTarget", { targetId, flatten: true });
  return {
    send: (method, params) => call(method, params, sessionId),
    async close() {
      call("Browser.close");
      await once(browser, "close");
      fs.rmSync(profile, { recursive: true, force: true, maxRetries: 5 });
    },
  };
}

async function winOffline(loss, number, places, title) {
  const [site, { send, close }] = [await serve(), await openBrowser()];
  const run = async expression => (await send("Runtime.evaluate", { expression }))?.result.value;
  const space = type => send("Input.dispatchKeyEvent", { type, key: " ", code: "Space" });
  async function expectText(selector, wanted, seconds = 60) {
    const deadline = Date.now() + seconds * 1000;
    for (;;) {
      const text = (await run(`document.querySelector("${selector}")?.textContent`)) ?? "";
      if (new RegExp(wanted, "i").test(text)) return;
      assert(Date.now() < deadline, `Tray ${number}, ${loss.name}: "${text}" has no "${wanted}"`);
      await sleep(50);
    }
  }

  try {
    const saved = {
      bookmark: JSON.stringify(number),
      drafts: JSON.stringify({ places: [[number, places]] }),
      progress: JSON.stringify({ solved: [10, 11] }),
    };

    await send("Page.enable");
    await send("Emulation.setFocusEmulationEnabled", { enabled: true });
    await send("Page.addScriptToEvaluateOnNewDocument", {
      source: `Object.assign(localStorage, ${JSON.stringify(saved)})`,
    });

    await send("Page.navigate", { url: site.address });
    await expectText(".remark", "hold the key");
    site.cut(loss);
    for (const afterward of ["hold", "hold", "three breaths"]) {
      await space("keyDown");
      await expectText(".remark", "let go");
      await space("keyUp");
      await expectText(".remark", afterward);
    }

    await expectText(".afterward", "Less soap", 5);
    await run(`document.querySelector(".afterward button:last-child").click()`);
    await expectText("h2", `${title}, 1 drop short`);
  } finally {
    await close();
    site.close();
  }
}

const refused = request => request.socket.destroy();
const unanswered = () => {};

// Each row has how the connection is lost, a tray, a winning draft as it's saved, and its title.
// The comment gives the same draft by its letters, as a Plan does (site/src/rules/plan.stet).
const wins = [
  // small: "C", middling: "B", big: "A", drops: "C C"
  [refused, 2, [5, 4, 2, 5, 5, null], "Three's a crowd"],
  // small: "C", middling: "B", big: "A", drops: "C C B"
  [refused, 2, [5, 4, 2, 5, 5, 4], "Three's a crowd"],
  // small: "A B", middling: "C D E", big: "F G", drops: "A B B C E", pegs: "AB B", straws: "EFG"
  [refused, 9, [4, 5, 7, 8, 11, 12, 13, 4, 5, 5, 7, 11, 3, 5, 9], "A pair of lungs"],
  // small: "D", middling: "C", big: "A B", drops: "D", pegs: "D", straws: "DE"
  [unanswered, 7, [8, 6, 3, 5, 8, 8, 7], "A branch to spare"],
  // small: "D E", middling: "B C", big: "A F", drops: "B C D E E", pegs: "C D", straws: "DE"
  [unanswered, 8, [9, 10, 5, 6, 3, 11, 5, 6, 9, 10, 10, 6, 9, 8], "Half a dozen"],
  // small: "C D", middling: "B", big: "A", drops: "D", pegs: "C CD"
  [unanswered, 12, [3, 6, 4, 7, 7, null, 6, 5], "Odds and ends"],
];

if (!chromium) {
  fs.writeFileSync(process.env.SKIP_FILE, "Chromium isn't on the PATH, and CHROME_PATH isn't set.");
  process.exit(0);
}

// A try takes 14 seconds of real time, so three are played at once.
while (wins.length > 0) {
  const playing = wins.splice(0, 3).map(win => winOffline(...win));
  for (const { reason } of await Promise.allSettled(playing)) {
    if (!reason) continue;
    console.error(reason.message);
    process.exitCode = 1;
  }
}
