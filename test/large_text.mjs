#!/usr/bin/env node
// The map can be played with the browser's font size at up to 24 pixels.
import { expect, inChromium } from "./support/chromium.mjs";

const tightWindows = [[1024, 600], [960, 560], [1097, 560]];

// This runs in the page. It lists each sign or corner that a click on its middle would miss, and
// each street that has under 20 pixels showing between them.
function faultsOfMap() {
  const faults = [], pieces = [...document.querySelectorAll(".map .sign, .corner")];
  if (pieces.length < 20) faults.push("the map isn't drawn");
  for (const piece of pieces) {
    piece.scrollIntoView({ block: "nearest", behavior: "instant" });
    const { x, y, width, height } = piece.getBoundingClientRect(), target = piece.closest("[aria-label]");
    if (!target.contains(document.elementFromPoint(x + width / 2, y + height / 2))) faults.push(target.ariaLabel);
  }

  const covers = pieces.map((piece) => piece.getBoundingClientRect());
  document.querySelectorAll(".road").forEach((road, street) => {
    const toWindow = road.getScreenCTM(), length = road.getTotalLength();
    const [from, to] = [0, length].map((at) => road.getPointAtLength(at).matrixTransform(toWindow));
    const pixels = length * toWindow.a;
    let showing = 0;
    for (let at = 0; at < pixels; at++) {
      const x = from.x + (to.x - from.x) * at / pixels, y = from.y + (to.y - from.y) * at / pixels;
      if (!covers.some((box) => box.left <= x && x <= box.right && box.top <= y && y <= box.bottom)) showing++;
    }
    if (showing < 20) faults.push(`street ${street}`);
  });
  return faults;
}

async function expectPlayable(tab, what, textSizes, windows) {
  for (const pixels of textSizes) {
    await tab.setTextSize(pixels);
    for (const [width, height] of windows) {
      await tab.resize(width, height);
      const faults = await tab.run(faultsOfMap);
      expect(faults.length === 0, `${what}, ${pixels}-pixel text, ${width} × ${height}: ${faults.length} hidden, such as ${faults[0]}`);
    }
  }
}

await inChromium(async (tab) => {
  await tab.setTextSize(24);
  for (const [width, height] of tightWindows) {
    await tab.resize(width, height);
    await tab.open("port");
    await tab.click("[aria-label^='Oar Row,']");
    expect(`${await tab.texts(":popover-open h2")}` === "Oar Row", `at ${width} × ${height}, Oar Row's pad didn't open`);
    expect((await tab.texts(".draft")).length === 0, `at ${width} × ${height}, a click on Oar Row drew a street`);
  }

  for (const district of ["wicket", "circus", "bridges", "heights", "port"]) {
    await tab.open(district);
    await expectPlayable(tab, district, [9, 16, 20, 24], [...tightWindows, [1152, 672], [1920, 1080]]);
  }

  // Port Snarl is the most crowded, and the bar under it grows with its words and its buttons.
  const windows = [960, 1008, 1056, 1104, 1152, 1200, 1440, 1920]
    .flatMap((width) => [560, 588, 616, 644, 672, 720, 900].map((height) => [width, height]));
  await tab.open("port", [[4, 14, 17, 13], [4, 14, 22, 21, 13], [8, 0, 9, 4], [8, 0, 1, 10, 5, 4]]);
  await expectPlayable(tab, "after four trips", [18, 20, 22, 24], windows);
  await tab.click("[aria-label='Ride to corner Q']");
  await tab.click(".tools > button:not([class])");
  await tab.click(".tools > .primary");
  expect(`${await tab.texts(".call-back")}` === "Call back", "the rider wasn't sent");
  await expectPlayable(tab, "with a rider out", [24], [[1152, 672], [1200, 672], ...tightWindows]);
  await tab.click("[role=tab]:last-child");
  await expectPlayable(tab, "in Delivery", [20, 24], windows);

  // At the usual size, the desk is beside the map in just these windows, and the page doesn't scroll.
  await tab.setTextSize(16);
  for (const [width, height, isBeside] of [[960, 560, true], [1920, 1080, true], [959, 900, false], [1920, 559, false]]) {
    await tab.resize(width, height);
    const found = await tab.run(() => document.querySelector("aside").offsetLeft > document.querySelector("main").offsetLeft
      && document.documentElement.scrollHeight <= innerHeight);
    expect(found === isBeside, `the usual layout has changed at ${width} × ${height}`);
  }
});
