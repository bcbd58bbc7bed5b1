// Drives the built site in a real Chromium. A page test's tab loads the page afresh on Back, where a
// browser brings back the one that it kept.
import { spawn } from "node:child_process";
import { EventEmitter, on, once } from "node:events";
import { mkdtemp, readFile, rm } from "node:fs/promises";
import { createServer } from "node:http";
import { tmpdir } from "node:os";
import { extname, join } from "node:path";

const types = { ".html": "text/html", ".js": "text/javascript", ".css": "text/css" };

async function serve(request, response) {
  const { pathname } = new URL(request.url, "http://localhost");
  const name = pathname === "/" ? "index.html" : pathname;
  const body = await readFile(join(process.env.SITE, name)).catch(() => null);
  response.writeHead(body ? 200 : 404, { "content-type": types[extname(name)] ?? "text/plain" });
  response.end(body);
}

// Has the DevTools protocol's answers, by their ids, and the tab's moves.
const heard = new EventEmitter();

// The page's own changes to its place in the history don't count.
const isMove = ({ method, params }) =>
  method === "Page.frameNavigated" ||
  (method === "Page.navigatedWithinDocument" && params.navigationType === "fragment");

// Returns a function that sends one command, and waits for its answer.
function connect(chromium) {
  let lastId = 0;
  let unread = "";
  chromium.stdio[4].setEncoding("utf8").on("data", (text) => {
    const messages = (unread + text).split("\0");
    unread = messages.pop();
    for (const message of messages.map((each) => JSON.parse(each))) {
      if (message.id) heard.emit(message.id, message);
      if (isMove(message)) heard.emit("move", message.params);
    }
  });

  return async (method, params = {}, sessionId) => {
    const id = ++lastId;
    chromium.stdio[3].write(JSON.stringify({ id, method, params, sessionId }) + "\0");
    const [{ result, error }] = await once(heard, id);
    if (error) throw new Error(`${method}: ${error.message}`);
    return result;
  };
}

// Chromium may drop a kept page whenever it likes. A test that needed that page is then run again.
export class NotKept extends Error {
  message = "Chromium didn't keep the page, so nothing was tested.";
}

// `tests` has a function for each title. Each gets a tab, with storage of its own.
export async function runTests(tests) {
  const server = createServer(serve).listen(0, "127.0.0.1");
  const profile = await mkdtemp(join(tmpdir(), "eclipse-"));
  const flags = ["--headless", "--remote-debugging-pipe", "--mute-audio", "--disable-gpu"];

  // Chromium won't start as root with its sandbox on.
  if (process.getuid() === 0) flags.push("--no-sandbox");
  const chromium = spawn(
    process.env.CHROME_PATH ?? "chromium",
    [...flags, "--force-prefers-reduced-motion", `--user-data-dir=${profile}`],
    { stdio: ["ignore", "ignore", "ignore", "pipe", "pipe"] },
  );

  const send = connect(chromium);

  async function attempt(test, triesLeft = 5) {
    const { browserContextId } = await send("Target.createBrowserContext");
    const target = await send("Target.createTarget", { url: "about:blank", browserContextId });
    const { sessionId } = await send("Target.attachToTarget", { ...target, flatten: true });
    const tab = new Tab(
      (method, params) => send(method, params, sessionId),
      `http://127.0.0.1:${server.address().port}`,
    );
    await tab.send("Page.enable");
    await test(tab)
      .finally(() => send("Target.disposeBrowserContext", { browserContextId }))
      .catch((error) => {
        if (!(error instanceof NotKept) || triesLeft === 1) throw error;
        return attempt(test, triesLeft - 1);
      });
  }

  try {
    for (const [title, test] of Object.entries(tests)) {
      await attempt(test).catch((error) => {
        console.error(`FAILED: ${title}\n${error.message}`);
        process.exitCode = 1;
      });
    }
  } finally {
    send("Browser.close");
    await once(chromium, "exit");
    server.close();
    await rm(profile, { recursive: true, force: true, maxRetries: 10 });
  }
}

class Tab {
  constructor(send, origin) {
    Object.assign(this, { send, origin });
  }

  // Runs a function in the page.
  async ask(question, ...args) {
    const { result, exceptionDetails } = await this.send("Runtime.evaluate", {
      expression: `(${question})(...${JSON.stringify(args)})`,
      returnByValue: true,
      awaitPromise: true,
    });
    if (exceptionDetails) throw new Error(exceptionDetails.exception.description);
    return result.value;
  }

  async settle() {
    await this.ask(() => new Promise((done) => requestAnimationFrame(() => setTimeout(done))));
  }

  // Waits out the second in which a press may be taken for the rest of a double press.
  async pause() {
    await this.ask(() => new Promise((done) => setTimeout(done, 1100)));
  }

  // Takes a step that leaves the page, and returns whether the next one is a page that was kept.
  // Nothing is asked meanwhile, since Chromium drops a kept page if a script runs in it.
  async navigate(method, params) {
    const moves = on(heard, "move");
    await this.send(method, params);
    const { value: [move] } = await moves.next();
    await moves.return();
    await this.ask(async () => {
      while (!document.querySelector(".panel")) await new Promise(requestAnimationFrame);
    });
    await this.settle();
    return move.type === "BackForwardCacheRestore";
  }

  visit(address) {
    return this.navigate("Page.navigate", { url: this.origin + address });
  }

  reload() {
    return this.navigate("Page.reload");
  }

  // Back is -1, and Forward is 1.
  async entry(distance) {
    const { currentIndex, entries } = await this.send("Page.getNavigationHistory");
    const entry = entries[currentIndex + distance];
    return entry?.url.startsWith(this.origin) ? entry : undefined;
  }

  async go(distance) {
    const { id } = await this.entry(distance);
    return this.navigate("Page.navigateToHistoryEntry", { entryId: id });
  }

  async clickAt({ x, y }) {
    for (const type of ["mouseMoved", "mousePressed", "mouseReleased"]) {
      const press = type === "mouseMoved" ? {} : { button: "left", clickCount: 1 };
      await this.send("Input.dispatchMouseEvent", { type, x, y, ...press });
    }

    await this.settle();
  }

  // Where the middle of a button is. A card's label leaves out its number.
  find(label) {
    return this.ask((label) => {
      const button = [...document.querySelectorAll("button")].find(
        (each) => (each.ariaLabel ?? each.textContent.replace(/^\d/, "").trim()) === label,
      );
      if (!button) throw new Error(`There's no button called ${label}.`);
      button.scrollIntoView({ block: "nearest" });
      const { x, y, width, height } = button.getBoundingClientRect();
      return { x: x + width / 2, y: y + height / 2 };
    }, label);
  }

  async click(label) {
    await this.clickAt(await this.find(label));
  }

  cell(column, row) {
    return this.ask((column, row) => {
      const { x, y, width } = document.querySelector("#sun").getBoundingClientRect();
      return { x: x + ((column + 0.5) * width) / 25, y: y + ((row + 0.5) * width) / 25 };
    }, column, row);
  }

  async pin(card, column, row) {
    await this.click(card);
    await this.clickAt(await this.cell(column, row));
  }

  texts(selector) {
    return this.ask(
      (selector) => [...document.querySelectorAll(selector)].map((each) => each.textContent.trim()),
      selector,
    );
  }

  // The heading, and the scores of you, Vesper and Moth.
  async standing() {
    const [vesper, you, moth] = await this.texts(".score");
    return `${await this.texts("h1")}: ${you}, ${vesper}, ${moth}`;
  }
}
