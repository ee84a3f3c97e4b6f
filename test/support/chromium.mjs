// Serves the built site to a headless Chromium, for what a page test can't do, such as printing.
import { spawn } from "node:child_process";
import { once } from "node:events";
import { mkdtempSync, readFile } from "node:fs";
import { rm } from "node:fs/promises";
import { createServer } from "node:http";
import { tmpdir } from "node:os";
import { extname, join } from "node:path";

const types = { ".html": "text/html", ".js": "text/javascript", ".css": "text/css" };

async function serve(folder) {
  const server = createServer((request, response) => {
    const path = request.url === "/" ? "/index.html" : request.url;
    readFile(join(folder, path), (error, body) => {
      response.writeHead(error ? 404 : 200, { "content-type": types[extname(path)] ?? "" });
      response.end(body);
    });
  });
  await once(server.listen(0, "127.0.0.1"), "listening");
  return server;
}

// Gives a function that sends one command of the DevTools protocol, and waits for its answer.
function connect(browser) {
  const waiting = [];
  let unread = "";
  browser.stdio[4].setEncoding("utf8").on("data", text => {
    const messages = (unread + text).split("\0");
    unread = messages.pop();
    for (const { id, result, error } of messages.map(it => JSON.parse(it))) {
      if (error) waiting[id].reject(new Error(error.message));
      else waiting[id]?.resolve(result);
    }
  });
  return (method, params, sessionId) => new Promise((resolve, reject) => {
    const id = waiting.push({ resolve, reject }) - 1;
    browser.stdio[3].write(JSON.stringify({ id, method, params, sessionId }) + "\0");
  });
}

// This runs in the page. It waits for the control that has a label, and clicks it or fills it.
async function operate(label, text) {
  const find = () => [...document.querySelectorAll("button:enabled, label, [aria-label]")]
    .find(it => (it.ariaLabel ?? it.textContent.trim()) === label);
  while (!find()) await new Promise(requestAnimationFrame);
  const control = find().control ?? find();
  if (text === undefined) {
    control.click();
  } else {
    control.value = text;
    for (const name of ["input", "change"]) control.dispatchEvent(new Event(name, { bubbles: true }));
  }
  await new Promise(requestAnimationFrame);
}

// Each tab is a first visit, with a storage of its own.
async function openTab(send, url) {
  const { browserContextId } = await send("Target.createBrowserContext");
  const { targetId } = await send("Target.createTarget", { url: "about:blank", browserContextId });
  const { sessionId } = await send("Target.attachToTarget", { targetId, flatten: true });
  const command = (method, params) => send(method, params, sessionId);
  const run = async (code, ...values) => {
    const expression = `(${code})(...${JSON.stringify(values)})`;
    const reply = await command("Runtime.evaluate", { expression, awaitPromise: true, returnByValue: true });
    if (reply.exceptionDetails) throw new Error(reply.result.description);
    return reply.result.value;
  };
  await command("Page.navigate", { url });
  return {
    command,
    run,
    click: label => run(operate, label),
    type: (label, text) => run(operate, label, text),
    close: () => send("Target.disposeBrowserContext", { browserContextId }),
  };
}

// Calls `steps` with a function that opens a tab. The browser is stopped after five minutes.
export async function withChromium(steps) {
  const server = await serve(process.env.SITE);
  const profile = mkdtempSync(join(tmpdir(), "pool-shares-"));
  const browser = spawn(
    process.env.CHROME ?? process.env.CHROME_PATH ?? "chromium",
    ["--headless", "--no-sandbox", "--remote-debugging-pipe", `--user-data-dir=${profile}`],
    { stdio: ["ignore", "ignore", "ignore", "pipe", "pipe"], timeout: 300_000 },
  );
  const closed = once(browser, "close");
  const send = connect(browser);
  try {
    await Promise.race([
      steps(() => openTab(send, `http://127.0.0.1:${server.address().port}/`)),
      closed.then(() => Promise.reject(new Error("Chromium stopped before the steps were done."))),
    ]);
  } finally {
    server.close();
    browser.kill();
    await closed;

    // The browser's helpers can go on writing there for a moment.
    await rm(profile, { recursive: true, force: true, maxRetries: 10 });
  }
}
