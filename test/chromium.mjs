// Drives the built site in Chromium. A page test waits for the page between one press and the next,
// so it can't press faster than the page answers, and this can.
import { spawn } from "node:child_process";
import { mkdtempSync, readFileSync, rmSync } from "node:fs";
import { createServer } from "node:http";
import { tmpdir } from "node:os";
import { extname, join } from "node:path";
import { setTimeout as sleep } from "node:timers/promises";
import { after } from "node:test";

const types = { ".html": "text/html", ".js": "text/javascript", ".svg": "image/svg+xml" };
const server = createServer((request, response) => {
  const path = join(process.env.SITE, request.url === "/" ? "index.html" : request.url);
  try {
    const body = readFileSync(path);
    response.writeHead(200, { "content-type": types[extname(path)] ?? "text/plain" }).end(body);
  } catch {
    response.writeHead(404).end();
  }
}).listen(0, "127.0.0.1");

const profile = mkdtempSync(join(tmpdir(), "seven-arms-"));
const chromium = spawn(
  process.env.CHROME_PATH || "chromium",
  ["--headless", "--no-sandbox", "--remote-debugging-pipe", `--user-data-dir=${profile}`],
  { stdio: ["ignore", "ignore", "ignore", "pipe", "pipe"] },
);

const waiting = new Map();
let sent = 0, unread = "";
chromium.stdio[4].setEncoding("utf8").on("data", text => {
  const messages = (unread + text).split("\0");
  unread = messages.pop();
  for (const message of messages.map(it => JSON.parse(it))) waiting.get(message.id)?.(message);
});

function send(method, params, sessionId) {
  const id = ++sent;
  chromium.stdio[3].write(JSON.stringify({ id, method, params, sessionId }) + "\0");
  return new Promise((resolve, reject) =>
    waiting.set(id, ({ result, error }) => error ? reject(Error(error.message)) : resolve(result)));
}

after(async () => {
  send("Browser.close");
  await new Promise(resolve => chromium.on("exit", resolve));
  server.close();
  rmSync(profile, { recursive: true, force: true, maxRetries: 10 });
});

// Opens a saved game on a screen of this size, for the length of a test.
export async function open(test, save, width, height, pointer = "finger") {
  const { browserContextId } = await send("Target.createBrowserContext");
  test.after(() => send("Target.disposeBrowserContext", { browserContextId }));
  const { targetId } = await send("Target.createTarget", { url: "about:blank", browserContextId });
  const { sessionId } = await send("Target.attachToTarget", { targetId, flatten: true });
  const call = (method, params) => send(method, params, sessionId);

  const tab = {
    // Runs a function in the page, where `button(text)` finds a button.
    async run(code, ...values) {
      const { result, exceptionDetails } = await call("Runtime.evaluate", {
        expression: `{
          const button = text =>
            [...document.querySelectorAll("button")].find(it => it.textContent.trim() === text);
          (${code})(...${JSON.stringify(values)});
        }`,
        awaitPromise: true,
        returnByValue: true,
      });
      if (exceptionDetails) throw Error(exceptionDetails.exception.description);
      return result.value;
    },

    settle: () => tab.run(async () => {
      for (let frame = 0; frame < 3; frame++) await new Promise(requestAnimationFrame);
    }),

    // Presses a button with no pointer, as the keyboard does.
    async choose(text) {
      await tab.run(text => button(text).click(), text);
      await tab.settle();
    },

    text: selector => tab.run(it => document.querySelector(it)?.textContent ?? null, selector),
    save: () => tab.run(() => JSON.parse(localStorage.season)),
    daysEnded: async () => (await tab.save()).moves.filter(move => move === "end_day").length,
    slowDown: rate => call("Emulation.setCPUThrottlingRate", { rate }),

    // Scrolls to a button, and gives its box.
    async find(text) {
      await tab.run(text => button(text).scrollIntoView({ block: "nearest" }), text);
      await tab.settle();
      return tab.run(text => button(text).getBoundingClientRect().toJSON(), text);
    },

    // Presses each spot in turn, `apart` milliseconds after the last, and never waits for the page.
    // Each press after the first reaches the page `late` by that much more, as if it were busy.
    async press(spots, { start = Date.now(), apart = 200, late = 0 } = {}) {
      const answers = [];
      for (const [index, spot] of spots.entries()) {
        for (const isDown of [true, false]) {
          const at = start + index * apart + (isDown ? 0 : 40);
          await sleep(Math.max(0, at + index * late - Date.now()));
          answers.push(pointer === "finger"
            ? call("Input.dispatchTouchEvent", {
              type: isDown ? "touchStart" : "touchEnd",
              touchPoints: isDown ? [spot] : [],
              timestamp: at / 1000,
            })
            : call("Input.dispatchMouseEvent", {
              type: isDown ? "mousePressed" : "mouseReleased",
              ...spot,
              button: "left",
              clickCount: 1,
              timestamp: at / 1000,
            }));
        }
      }

      await Promise.all(answers);
      await sleep(300);
      await tab.settle();
    },
  };

  const mobile = pointer === "finger";
  await call("Emulation.setDeviceMetricsOverride", { width, height, deviceScaleFactor: 1, mobile });
  await call("Emulation.setTouchEmulationEnabled", { enabled: mobile });
  await call("Page.enable");
  await call("Page.addScriptToEvaluateOnNewDocument", {
    source: `localStorage.season = ${JSON.stringify(JSON.stringify(save))}`,
  });
  await call("Page.navigate", { url: `http://127.0.0.1:${server.address().port}/` });
  while (await tab.text(".page") === null) await sleep(50);
  await tab.settle();
  return tab;
}

export const middleOf = box => ({ x: box.x + box.width / 2, y: box.y + box.height / 2 });
