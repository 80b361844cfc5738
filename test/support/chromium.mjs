// Drives the built site in Chromium, for what the tests' own browser can't do.
import { spawn } from "node:child_process";
import { once } from "node:events";
import { existsSync, mkdtempSync, readFileSync } from "node:fs";
import { rm } from "node:fs/promises";
import { createServer } from "node:http";
import { tmpdir } from "node:os";
import { delimiter, extname, join } from "node:path";
import { setTimeout as sleep } from "node:timers/promises";

const timeLimitMs = 240_000;
const names = ["chrome-headless-shell", "chromium", "chromium-browser", "google-chrome"];
const types = { ".html": "text/html", ".js": "text/javascript", ".css": "text/css" };

function findChromium() {
  const folders = process.env.PATH.split(delimiter);
  const found = process.env.CHROME || process.env.CHROME_PATH
    || names.flatMap(name => folders.map(folder => join(folder, name))).find(existsSync);
  if (!found) throw new Error("Put Chromium on the PATH, or name it in CHROME_PATH.");
  return found;
}

async function serve(site) {
  const server = createServer((request, response) => {
    const file = join(site, request.url === "/" ? "index.html" : request.url);
    if (!existsSync(file)) return response.writeHead(404).end();
    response.writeHead(200, { "content-type": types[extname(file)] ?? "text/plain" });
    response.end(readFileSync(file));
  });

  await once(server.listen(0, "127.0.0.1"), "listening");
  return server;
}

// Returns a function that sends a DevTools command, and waits for its reply.
function connect(browser) {
  const waiting = [];
  let unread = "";
  browser.stdio[4].setEncoding("utf8").on("data", text => {
    const messages = (unread + text).split("\0");
    unread = messages.pop();
    for (const reply of messages.map(message => JSON.parse(message))) waiting[reply.id]?.(reply);
  });

  browser.on("exit", () => waiting.forEach(hear => hear({ error: { message: "Chromium ended" } })));
  return (method, params, sessionId) => new Promise((resolve, reject) => {
    const id = waiting.length;
    waiting.push(({ result, error }) => error ? reject(new Error(error.message)) : resolve(result));
    browser.stdio[3].write(JSON.stringify({ id, method, params, sessionId }) + "\0");
  });
}

// Calls `use` with a function that opens a song in a new tab. That gives a way to send it commands.
export async function withSite(site, use) {
  const server = await serve(site);
  const profile = mkdtempSync(join(tmpdir(), "chord-sheet-"));

  // Chromium's sandbox can't start in most containers, and only our own page is opened.
  const flags = ["--headless", "--no-sandbox", "--remote-debugging-pipe"];
  const browser = spawn(findChromium(), [...flags, `--user-data-dir=${profile}`], {
    stdio: ["ignore", "ignore", "ignore", "pipe", "pipe"],
    timeout: timeLimitMs,
  });

  const ended = once(browser, "exit");
  const send = connect(browser);
  try {
    await use(text => openSong(send, `http://127.0.0.1:${server.address().port}/`, text));
  } finally {
    browser.kill();
    server.close();
    await ended;
    await rm(profile, { recursive: true, force: true, maxRetries: 10 });
  }
}

async function openSong(send, url, text) {
  const { targetId } = await send("Target.createTarget", { url: "about:blank" });
  const { sessionId } = await send("Target.attachToTarget", { targetId, flatten: true });
  const tab = (method, params) => send(method, params, sessionId);
  const songbook = JSON.stringify({ songs: [{ id: "test", text }] });
  await tab("Page.enable");
  await tab("Page.addScriptToEvaluateOnNewDocument", {
    source: `localStorage.setItem("songbook", ${JSON.stringify(songbook)})`,
  });

  await tab("Page.navigate", { url });
  const expression = `document.querySelector(".paper") !== null`;
  while (!(await tab("Runtime.evaluate", { expression })).result.value) await sleep(50);
  return tab;
}
