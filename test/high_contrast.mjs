#!/usr/bin/env node
// The findings in a high-contrast theme, light and dark, measured on the screen's own pixels.
// With PICTURES naming a folder, it also saves a picture of each screen there.
import { writeFileSync } from "node:fs";
import { withTab } from "./support/browser.mjs";

const themes = ["plain", "light", "dark"];
const faults = [];

// Each kind of mark takes a picture in each theme, so it's measured on the first screen that has it.
const measured = new Set();

await withTab(async ({ send, call, visit }) => {
  const setTheme = theme => send("Emulation.setEmulatedMedia", {
    features: [
      { name: "forced-colors", value: theme === "plain" ? "none" : "active" },
      { name: "prefers-color-scheme", value: theme === "dark" ? "dark" : "light" },
      { name: "prefers-reduced-motion", value: "reduce" },
    ],
  });

  const settle = () => call(async () => {
    for (let frame = 0; frame < 3; frame++) await new Promise(requestAnimationFrame);
    for (const animation of document.getAnimations()) animation.finish();
  });

  // Presses the first of these buttons that's there, by its label or its words.
  async function press(...names) {
    await call(names => {
      const buttons = [...document.querySelectorAll("button")];
      names.map(name => buttons.find(it => (it.ariaLabel ?? it.textContent) === name)).find(Boolean).click();
    }, names);
    await settle();
  }

  async function pinTimbers(count) {
    for (let pinned = 0; pinned < count; pinned++) {
      await press("Find a beam", "Next beam", "Not now");
      if (!await call(() => !!document.querySelector(".hint"))) await press("Next beam");
      for (const name of ["Hint", "Show me", "Pin it here"]) await press(name);
    }
  }

  // Keeps the screen's pixels in the page, as `window[name]`.
  async function capture(name) {
    const { data } = await send("Page.captureScreenshot", { optimizeForSpeed: true });
    await call(async (name, data) => {
      const bitmap = await createImageBitmap(new Blob([Uint8Array.from(atob(data), it => it.charCodeAt(0))]));
      const canvas = new OffscreenCanvas(bitmap.width, bitmap.height).getContext("2d");
      canvas.drawImage(bitmap, 0, 0);
      window[name] = canvas.getImageData(0, 0, bitmap.width, bitmap.height);
    }, name, data);
    return data;
  }

  // For each match, the pixel that stands out most from what's behind it: its color and contrast.
  async function measure(selector) {
    await call(selector => {
      const sheet = new CSSStyleSheet();
      sheet.replaceSync(`${selector} { visibility: hidden !important; transition: none !important }`);
      document.adoptedStyleSheets = [sheet];
    }, selector);
    await capture("hidden");
    return call(selector => {
      document.adoptedStyleSheets = [];
      const colorAt = (image, x, y) => [0, 1, 2].map(part => image.data[4 * (y * image.width + x) + part]);
      const linear = part => part <= 10 ? part / 3294.6 : ((part / 255 + 0.055) / 1.055) ** 2.4;
      const light = ([r, g, b]) => 0.2126 * linear(r) + 0.7152 * linear(g) + 0.0722 * linear(b) + 0.05;
      return [...document.querySelectorAll(selector.replace("::before", ""))].map(element => {
        const box = element.getBoundingClientRect();
        const best = { contrast: 1, colors: new Set() };

        // A line's box has no width.
        for (let y = Math.max(0, Math.floor(box.top) - 1); y <= Math.min(box.bottom, shown.height - 1); y++) {
          for (let x = Math.max(0, Math.floor(box.left) - 1); x <= Math.min(box.right, shown.width - 1); x++) {
            const [front, back] = [colorAt(shown, x, y), colorAt(hidden, x, y)];
            const ratio = light(front) / light(back);
            if (ratio === 1) continue;
            best.contrast = Math.max(best.contrast, ratio, 1 / ratio);
            best.colors.add(front.join());
          }
        }

        return { ...best, colors: [...best.colors] };
      });
    }, selector);
  }

  // A selector for each kind of word, bar, line or swatch in the findings and on the bench.
  const kindsOfMark = () => call(() => {
    const name = element => element.localName + (element.classList[0] ? `.${element.classList[0]}` : "");
    const kinds = new Set([".key li::before"]);
    for (const region of [".notebook", ".bench"]) {
      for (const leaf of document.querySelectorAll(`${region} :not(:has(*))`)) {
        kinds.add(`${region} ${name(leaf.parentElement)} > ${name(leaf)}`);
      }
    }

    return [...kinds];
  });

  // Runs the checks on what the page now shows, in each theme. Every mark must also stand out
  // nearly as well as it does without forced colors, or else by 3 to 1.
  async function look(screen, check = () => {}) {
    const plain = new Map((await kindsOfMark()).filter(kind => !measured.has(kind)).map(kind => [kind, []]));
    for (const kind of plain.keys()) measured.add(kind);
    for (const theme of themes) {
      await setTheme(theme);
      await settle();
      const picture = await capture("shown");
      if (process.env.PICTURES) writeFileSync(`${process.env.PICTURES}/${screen}-${theme}.png`, picture, "base64");
      const expect = (isRight, fault) => isRight || faults.push(`${screen}, ${theme}: ${fault}`);
      for (const [kind, before] of plain) {
        const marks = await measure(kind);
        if (theme === "plain") before.push(...marks);
        expect(marks.every((it, at) => it.contrast >= Math.min(3, 0.9 * before[at].contrast)), `${kind} fades`);
      }

      await check(expect, async (selector, count, least) => {
        const marks = await measure(selector);
        expect(marks.length === count, `there are ${marks.length} of ${selector}`);
        expect(marks.every(it => it.contrast >= least), `${selector} can't be made out`);
      });
    }
  }

  await send("Emulation.setDeviceMetricsOverride", { width: 1280, height: 800, deviceScaleFactor: 1, mobile: false });
  await setTheme("plain");
  await visit("/?house=1001");

  // The house is slow to paint, and forced colors leave an SVG's shapes alone.
  await call(() => { document.querySelector(".picture").style.visibility = "hidden" });
  await pinTimbers(1);
  await press("Next beam");
  await look("bench", async (expect, expectSeen) => {
    await expectSeen(".gauge .level", 1, 2);
    await expectSeen(".gauge .mark", 1, 3);
    await expectSeen(".chip span", 15, 4);
  });

  await press("Kitchen purlin, too old for the chain so far");
  await look("out-of-reach", (expect, expectSeen) => expectSeen(".chip span", 15, 4));

  await pinTimbers(14);
  await press("Dairy: judge it");
  await look("question", async (expect, expectSeen) => {
    const lines = await call(() => [...document.querySelectorAll("#time-scale p, .legend")].map(it => it.textContent));
    expect(lines.join() === "Family: 1793,purlin 1822 to 1838,sill 1817 to 1879,joist 1826", `it says ${lines}`);
    await expectSeen("#time-scale .span", 3, 3);
    await expectSeen("#time-scale .legend", 1, 3);
  });

  for (const [room, answer] of [
    ["Dairy", "Later"], ["Kitchen", "As told"], ["Hall", "Later"], ["Parlor", "Later"], ["Loom room", "Later"],
  ]) {
    await press(`${room}: judge it`);
    await press(answer);
  }

  await press("See the verdict");
  await look("finished", async (expect, expectSeen) => {
    await expectSeen(".plan .name", 5, 4.5);
    await expectSeen(".chip span", 15, 4);
    await expectSeen(".chip small", 15, 3);
    for (const [tone, color] of Object.entries({
      as_told: "59,122,63", older: "47,95,158", added: "176,100,9", repair: "192,38,71",
      reused: "122,69,168", cant_tell: "10,124,134", unexplained: "111,91,72",
    })) {
      for (const selector of [`.key .tone-${tone}::before`, `.timber.tone-${tone}`, `.chip.tone-${tone}`]) {
        const marks = await measure(selector);
        expect(marks.every(it => it.colors.includes(color)), `${selector} hasn't its color`);
      }
    }
  });
});

for (const fault of faults) console.error(fault);
process.exitCode = faults.length > 0 ? 1 : 0;
