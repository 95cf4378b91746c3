// Opens a built site in a headless Chromium, for the scripts here. Unlike a page test's tab, this
// has the real clock, and the real limits on storage.
import { spawn } from "node:child_process";
import { once } from "node:events";
import { existsSync, mkdtempSync, readdirSync, readFileSync, rmSync, writeFileSync } from "node:fs";
import { createServer } from "node:http";
import { tmpdir } from "node:os";
import { extname, join } from "node:path";
import { setTimeout as sleep } from "node:timers/promises";

const contentTypes = { ".html": "text/html", ".js": "text/javascript", ".css": "text/css" };
export const limits = { waitMs: 120_000, runMs: 480_000 };

async function serve(site) {
  const server = createServer((request, response) => {
    const { pathname } = new URL(request.url, "http://127.0.0.1");
    const file = join(site, pathname === "/" ? "index.html" : pathname);
    if (!existsSync(file)) return response.writeHead(404).end();
    response.setHeader("content-type", contentTypes[extname(file)] ?? "application/octet-stream");
    response.end(readFileSync(file));
  });
  await once(server.listen(0, "127.0.0.1"), "listening");
  return server;
}

// Chromium speaks its DevTools protocol over two pipes, with a zero byte after each message.
function launch(folder, onEvent) {
  // The only page that it opens is our own, and its sandbox can't start in a container.
  const flags = ["--headless", "--no-sandbox", "--remote-debugging-pipe", "--window-size=1280,800"];
  const child = spawn(
    process.env.CHROME_PATH ?? "chromium",
    [...flags, "--disable-background-networking", `--user-data-dir=${join(folder, "profile")}`],
    { stdio: ["ignore", "ignore", "pipe", "pipe", "pipe"], timeout: limits.runMs },
  );

  // Its helper processes write to the profile after it has gone. They hold stderr until they end.
  child.stderr.resume();
  const exited = once(child, "close");
  const waiting = [];
  let unread = "";
  child.stdio[4].setEncoding("utf8").on("data", (chunk) => {
    const messages = (unread + chunk).split("\0");
    unread = messages.pop();
    for (const message of messages.map((text) => JSON.parse(text))) {
      if (message.id) waiting[message.id - 1](message);
      else onEvent(message);
    }
  });

  async function send(method, params = {}, sessionId) {
    const replied = new Promise((resolve) => waiting.push(resolve));
    child.stdio[3].write(JSON.stringify({ id: waiting.length, method, params, sessionId }) + "\0");
    const reply = await Promise.race([replied, exited]);
    if (!reply.result) throw new Error(`${method}: ${reply.error?.message ?? "Chromium stopped"}`);
    return reply.result;
  }

  async function stop() {
    child.kill();
    await exited;
  }

  return { send, stop };
}

async function until(what, condition) {
  const deadline = Date.now() + limits.waitMs;
  while (!(await condition())) {
    if (Date.now() > deadline) throw new Error(`Gave up waiting for ${what}.`);
    await sleep(20);
  }
}

// This runs in the page. A control is named by its label or by its text.
function focusControl(name) {
  const control = [...document.querySelectorAll("button, input, [role=menuitem]")].find(
    (it) => (it.ariaLabel ?? it.textContent.trim()) === name && it.checkVisibility(),
  );
  control?.focus();
  control?.select?.();
  return document.activeElement === control;
}

class Tab {
  constructor(send, folder) {
    Object.assign(this, { send, folder, loads: 0 });
  }

  async run(code, ...values) {
    const expression = `(${code})(...${JSON.stringify(values)})`;
    const options = { expression, returnByValue: true, awaitPromise: true };
    const reply = await this.send("Runtime.evaluate", options);
    if (reply.exceptionDetails) throw new Error(reply.result.description);
    return reply.result.value;
  }

  async load(method, params) {
    const before = this.loads;
    await this.send(method, params);
    await until("the page to load", () => this.loads > before);
  }

  reload() {
    return this.load("Page.reload");
  }

  // `code` runs before the page's own script, and only in this load.
  async reloadAfter(code, ...values) {
    const source = `(${code})(...${JSON.stringify(values)})`;
    const script = await this.send("Page.addScriptToEvaluateOnNewDocument", { source });
    await this.reload();
    await this.send("Page.removeScriptToEvaluateOnNewDocument", script);
  }

  async runInEveryLoad(code) {
    await this.send("Page.addScriptToEvaluateOnNewDocument", { source: `(${code})()` });
    await this.reload();
  }

  texts(selector) {
    return this.run((it) => [...document.querySelectorAll(it)].map((e) => e.innerText), selector);
  }

  see(text) {
    return until(`“${text}”`, () => this.run((it) => document.body.innerText.includes(it), text));
  }

  focus(name) {
    return until(`the control “${name}”`, () => this.run(focusControl, name));
  }

  async click(name) {
    await this.focus(name);
    await this.run(() => document.activeElement.click());
  }

  async type(name, text) {
    await this.focus(name);
    await this.send("Input.insertText", { text });
  }

  async chooseFiles(within, files) {
    const expression = `document.querySelector("${within} input[type=file]")`;
    const { result } = await this.send("Runtime.evaluate", { expression });
    await this.send("DOM.setFileInputFiles", { files, objectId: result.objectId });
  }

  async openTexts() {
    await this.click("Your texts");
    await this.see("Add a text");
  }

  // "Your texts" has to be open. Each file is a name and its contents.
  async openFiles(files) {
    for (const [name, contents] of files) writeFileSync(join(this.folder, name), contents);
    await this.chooseFiles("dialog", files.map(([name]) => join(this.folder, name)));
  }

  // Each text is a title and a body. The dialog is closed once its list says `total`.
  async addTexts(texts, total) {
    await this.openTexts();
    await this.openFiles(texts.map(({ title, body }) => [`${title}.txt`, body]));
    await this.see(total);
    await this.click("Close");
  }

  async takeDownload(name) {
    const file = join(this.folder, name);
    await until(name, () => existsSync(file) && readFileSync(file).length > 0);
    const text = readFileSync(file, "utf8");
    rmSync(file);
    return text;
  }

  async backUp() {
    await this.click("Back up");
    return this.takeBackup();
  }

  async takeBackup() {
    const find = () => readdirSync(this.folder).find((name) => name.endsWith(".json"));
    await until("the backup", find);
    return this.takeDownload(find());
  }

  async chooseBackup(backup) {
    const file = join(this.folder, "chosen");
    writeFileSync(file, backup);
    await this.chooseFiles(".backups", [file]);
  }

  async restore(backup) {
    await this.chooseBackup(backup);
    await this.click("Replace");
  }
}

// Calls `use` with a tab that shows the site. The profile and the downloads go in `folder`.
async function withTab(site, folder, use) {
  const server = await serve(site);
  let tab;
  const browser = launch(folder, ({ method }) => {
    if (method === "Page.loadEventFired") tab.loads += 1;

    // The browser asks before a reload while texts are being saved.
    if (method === "Page.javascriptDialogOpening") {
      tab.send("Page.handleJavaScriptDialog", { accept: true });
    }
  });
  try {
    await browser.send("Browser.setDownloadBehavior", { behavior: "allow", downloadPath: folder });
    const { targetId } = await browser.send("Target.createTarget", { url: "about:blank" });
    const { sessionId } = await browser.send("Target.attachToTarget", { targetId, flatten: true });
    tab = new Tab((method, params) => browser.send(method, params, sessionId), folder);
    await tab.send("Page.enable");
    await tab.load("Page.navigate", { url: `http://127.0.0.1:${server.address().port}/` });
    await use(tab);
  } finally {
    await browser.stop();
    server.close();
  }
}

// Runs `steps` in a fresh browser, on the site that SITE names.
export async function test(name, steps) {
  const folder = mkdtempSync(join(tmpdir(), "concordance-"));
  try {
    console.log(name);
    await withTab(process.env.SITE, folder, steps);
  } finally {
    rmSync(folder, { recursive: true, force: true, maxRetries: 10 });
  }
}

// A backup's text, with its fields in the order that Back up writes them.
export function backupOf({ texts = [], set_aside = [], labels = {} }) {
  return JSON.stringify({ concordance_backup: { texts, set_aside, labels } });
}

export const workIn = (backup) => JSON.parse(backup).concordance_backup;

// Returns a function that draws a number below its limit. A seed always gives the same ones.
export function drawing(seed) {
  let state = seed;
  return (limit) => (state = (state * 48_271) % 2_147_483_647) % limit;
}

export async function timed(name, step) {
  const start = performance.now();
  await step();
  console.log(`${((performance.now() - start) / 1000).toFixed(1)} s to ${name}`);
}
