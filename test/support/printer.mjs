// Prints the built page in Chromium, with an experiment open.
import { spawn } from "node:child_process";
import { once } from "node:events";
import { mkdtempSync, readFileSync } from "node:fs";
import { rm } from "node:fs/promises";
import { createServer } from "node:http";
import { tmpdir } from "node:os";
import { extname, join } from "node:path";

const types = { ".html": "text/html", ".js": "text/javascript", ".css": "text/css" };

function serve(request, response) {
  const path = new URL(request.url, "http://127.0.0.1").pathname.replace(/\/$/, "/index.html");
  try {
    const body = readFileSync(join(process.env.SITE, path));
    response.writeHead(200, { "content-type": types[extname(path)] ?? "text/plain" }).end(body);
  } catch {
    response.writeHead(404).end();
  }
}

// Returns a function that sends Chromium one command of the DevTools protocol.
function connect(browser) {
  const waiting = new Map();
  let sent = 0, unread = "";
  browser.stdio[4].setEncoding("utf8").on("data", (text) => {
    const messages = (unread + text).split("\0");
    unread = messages.pop();
    for (const message of messages.map(JSON.parse)) waiting.get(message.id)?.(message);
  });

  return async (method, params = {}, sessionId) => {
    const id = ++sent;
    browser.stdio[3].write(JSON.stringify({ id, method, params, sessionId }) + "\0");
    const { result, error } = await new Promise((resolve) => waiting.set(id, resolve));
    if (error || result.exceptionDetails) throw new Error(JSON.stringify(error ?? result));
    return result;
  };
}

// This runs in the page. It returns the values that each row of the table shows.
async function open(lab) {
  const until = async (condition) => {
    while (!condition()) await new Promise((resolve) => setTimeout(resolve, 20));
  };

  await until(() => document.querySelector("input[type=file]"));
  const chooser = document.querySelector("input[type=file]"), files = new DataTransfer();
  files.items.add(new File([JSON.stringify(lab)], "lab.json"));
  chooser.files = files.files;
  chooser.dispatchEvent(new Event("change", { bubbles: true }));
  await until(() => document.querySelector("[aria-label=Title]").value == lab.title);
  return [...document.querySelectorAll(".readings tbody tr")].map((row) =>
    [...row.querySelectorAll(".amount")].map((amount) => amount.textContent)
  );
}

// Calls `use` with a function that prints an experiment on paper of a size in inches.
export async function withPrinter(use) {
  const server = createServer(serve).listen(0, "127.0.0.1");
  await once(server, "listening");
  const url = `http://127.0.0.1:${server.address().port}/`;
  const profile = mkdtempSync(join(tmpdir(), "print-"));

  // It only loads this project's own page, and its sandbox can't start in some containers.
  const browser = spawn(
    process.env.CHROME_PATH || process.env.CHROME || "chromium",
    ["--headless", "--no-sandbox", "--remote-debugging-pipe", `--user-data-dir=${profile}`],
    { stdio: ["ignore", "ignore", "ignore", "pipe", "pipe"], timeout: 240_000 },
  );
  const closed = once(browser, "close"), send = connect(browser);
  const work = async () => {
    const { targetId } = await send("Target.createTarget", { url: "about:blank" });
    const { sessionId } = await send("Target.attachToTarget", { targetId, flatten: true });
    await send("Page.navigate", { url }, sessionId);
    await use(async (lab, [paperWidth, paperHeight]) => {
      const expression = `(${open})(${JSON.stringify(lab)})`;
      const options = { expression, awaitPromise: true, returnByValue: true };
      const shown = await send("Runtime.evaluate", options, sessionId);
      const printed = await send("Page.printToPDF", { paperWidth, paperHeight }, sessionId);
      return { values: shown.result.value, pdf: Buffer.from(printed.data, "base64") };
    });
  };

  try {
    await Promise.race([work(), closed.then(() => Promise.reject(new Error("Chromium stopped")))]);
  } finally {
    // Closing its pipe lets Chromium finish with its profile, as a signal doesn't.
    browser.stdio[3].end();
    await closed;
    server.close();
    await rm(profile, { recursive: true, maxRetries: 10 });
  }
}
