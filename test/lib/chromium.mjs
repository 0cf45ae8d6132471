// Serves the built site on the loopback address, and opens it in Chromium.
import { spawn } from "node:child_process";
import { once } from "node:events";
import { mkdtemp, readFile, rm } from "node:fs/promises";
import { createServer } from "node:http";
import { tmpdir } from "node:os";
import { extname, join } from "node:path";

const types = { ".html": "text/html", ".js": "text/javascript", ".svg": "image/svg+xml" };

async function serve(site) {
  const server = createServer(async (request, response) => {
    const { pathname } = new URL(request.url, "http://localhost");
    const path = join(site, pathname === "/" ? "index.html" : pathname);
    const body = await readFile(path).catch(() => null);
    response.writeHead(body ? 200 : 404, { "content-type": types[extname(path)] ?? "text/plain" });
    response.end(body);
  });
  await once(server.listen(0, "127.0.0.1"), "listening");
  return server;
}

// Returns a function that sends a command of the DevTools protocol, and waits for its answer.
function connect(browser) {
  const waiting = new Map();
  let unread = "";
  browser.stdio[4].setEncoding("utf8").on("data", (text) => {
    const messages = (unread + text).split("\0");
    unread = messages.pop();
    for (const message of messages.map((it) => JSON.parse(it))) waiting.get(message.id)?.(message);
  });

  return async (method, params, sessionId) => {
    const id = waiting.size + 1;
    browser.stdio[3].write(JSON.stringify({ id, method, params, sessionId }) + "\0");
    const { result, error } = await new Promise((resolve) => waiting.set(id, resolve));
    if (error) throw new Error(`${method}: ${error.message}`);
    return result;
  };
}

export async function withPage(use) {
  const server = await serve(process.env.SITE);
  const profile = await mkdtemp(join(tmpdir(), "planner-"));
  const flags = ["--headless", "--remote-debugging-pipe", `--user-data-dir=${profile}`];
  if (process.env.STET_NO_BROWSER_SANDBOX === "1") flags.push("--no-sandbox");
  const browser = spawn(process.env.CHROME ?? process.env.CHROME_PATH ?? "chromium", flags, {
    stdio: ["ignore", "ignore", "ignore", "pipe", "pipe"],
    timeout: 300_000,
  });
  const stopped = once(browser, "exit").then(() => Promise.reject(new Error("Chromium stopped")));
  const command = connect(browser);
  const send = (...parts) => Promise.race([command(...parts), stopped]);

  try {
    const { targetId } = await send("Target.createTarget", { url: "about:blank" });
    const { sessionId } = await send("Target.attachToTarget", { targetId, flatten: true });
    const page = {
      send: (method, params) => send(method, params, sessionId),

      // Calls a function in the page.
      async run(action, argument) {
        const expression = `(${action})(${JSON.stringify(argument)})`;
        const options = { expression, returnByValue: true, awaitPromise: true };
        const { result, exceptionDetails } = await page.send("Runtime.evaluate", options);
        if (exceptionDetails) throw new Error(result.description);
        return result.value;
      },

      async visit() {
        await page.send("Page.navigate", { url: `http://127.0.0.1:${server.address().port}/` });
        while (!(await page.run(() => document.querySelector(".drawing") !== null))) {
          await new Promise((resolve) => setTimeout(resolve, 50));
        }
      },
    };
    await use(page);
  } finally {
    await send("Browser.close").catch(() => {});
    await stopped.catch(() => {});
    server.close();
    await rm(profile, { recursive: true, force: true, maxRetries: 5 });
  }
}
