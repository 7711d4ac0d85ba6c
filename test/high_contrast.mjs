#!/usr/bin/env node
// With forced colors, text can be read in either theme, whatever is picked or under the pointer.
import { expect, inChromium } from "./support/chromium.mjs";

// WCAG's least contrast for text.
const readable = 4.5;

// This runs in the page. It gives each text in an element, with the contrast between the commonest
// pixel behind it and the one that stands out most. Styles alone wouldn't tell what was painted.
async function contrasts(selector, png) {
  const picture = await createImageBitmap(new Blob([Uint8Array.from(atob(png), (char) => char.charCodeAt(0))]));
  const pen = new OffscreenCanvas(picture.width, picture.height).getContext("2d", { willReadFrequently: true });
  pen.drawImage(picture, 0, 0);
  const linear = (byte) => byte <= 10 ? byte / 3294 : ((byte / 255 + 0.055) / 1.055) ** 2.4;
  const found = [], range = document.createRange();
  const texts = document.createTreeWalker(document.querySelector(selector), NodeFilter.SHOW_TEXT);
  while (texts.nextNode()) {
    range.selectNode(texts.currentNode);
    const text = texts.currentNode.data.trim(), line = range.getClientRects()[0];
    if (!text || !line) continue;
    const { data } = pen.getImageData(...[line.x, line.y, line.width, line.height].map((at) => at * devicePixelRatio));
    const counts = new Map();
    for (let at = 0; at < data.length; at += 4) {
      const light = 0.05 + 0.2126 * linear(data[at]) + 0.7152 * linear(data[at + 1]) + 0.0722 * linear(data[at + 2]);
      counts.set(light, (counts.get(light) ?? 0) + 1);
    }
    const [[ground]] = [...counts].sort((a, b) => b[1] - a[1]);
    const contrast = Math.max(...[...counts.keys()].map((light) => Math.max(light / ground, ground / light)));
    found.push({ text, ground, contrast });
  }
  return found;
}

async function expectReadable(tab, what, selector) {
  const found = await tab.run(contrasts, selector, await tab.picture());
  expect(found.length > 0, `${what}: ${selector} has no text`);
  for (const { text, contrast } of found) {
    expect(contrast >= readable, `${what}: "${text}" has a contrast of ${contrast.toFixed(1)}`);
  }
  return found;
}

// The browser leaves whatever is picked, selected or current in the page's own colors. This reads
// each of those, and each trip, with the pointer off it and on it.
async function expectControlsReadable(tab, what) {
  const count = await tab.run(() => {
    document.querySelectorAll("[data-checking]").forEach((control) => delete control.dataset.checking);
    const controls = [...document.querySelectorAll(":is(button, a):not(:disabled)")].filter((control) =>
      control.textContent.trim() && (control.matches(".trip") || getComputedStyle(control).forcedColorAdjust === "none"));
    controls.forEach((control, i) => control.dataset.checking = i);
    return controls.length;
  });

  const tripGrounds = { true: [], false: [] };
  for (let i = 0; i < count; i++) {
    const control = `[data-checking='${i}']`;
    const picked = await tab.run((it) => document.querySelector(`.trip${it}`)?.ariaPressed, control);
    for (const [pointer, place] of [["off", "h1"], ["on", control]]) {
      await tab.hover(place);
      const [{ ground }] = await expectReadable(tab, `${what}, pointer ${pointer}`, control);
      tripGrounds[picked]?.push(ground);
    }
  }

  const standsOut = (a) => tripGrounds.false.every((b) => Math.max(a / b, b / a) >= 3);
  expect(tripGrounds.true.every(standsOut), `${what}: a picked trip looks like one that isn't`);
}

const trip = (number) => `.trips li:nth-last-child(${number}) .trip`;

await inChromium(async (tab) => {
  await tab.resize(960, 900, 2);
  for (const theme of ["dark", "light"]) {
    const features = [{ name: "forced-colors", value: "active" }, { name: "prefers-color-scheme", value: theme }];
    await tab.call("Emulation.setEmulatedMedia", { features });
    await tab.open("wicket", [[0, 3, 1], [0, 5, 8, 6, 1]]);
    for (const number of [2, 1]) {
      await tab.click(trip(number));
      await expectControlsReadable(tab, `${theme}, once trip ${number} is picked`);
    }

    // A pencil mark adds a line to trip 2, and is picked on its pad. A route makes a corner current.
    await tab.click("[aria-label='Ride to corner A']");
    await tab.click("[aria-label^='Kiln Row,']");
    await tab.click(".pad button:nth-of-type(5)");
    await tab.click("[aria-label^='Kiln Row,']");
    expect((await tab.texts(".fit, .pad [aria-pressed=true]")).length === 2, `${theme}: there's no pencil mark`);
    await expectControlsReadable(tab, `${theme}, with a pencil mark`);
  }
});
