#!/usr/bin/env node
// The map can be played with the browser's font size at up to 24 pixels.
import { expect, inChromium } from "./support/chromium.mjs";

await inChromium(async (tab) => {
  await tab.setTextSize(24);
  for (const [width, height] of [[1024, 600], [960, 560], [1097, 560]]) {
    await tab.resize(width, height);
    await tab.open("port");
    await tab.click("[aria-label^='Oar Row,']");
    expect(`${await tab.texts(":popover-open h2")}` === "Oar Row", `at ${width} × ${height}, Oar Row's pad didn't open`);
    expect((await tab.texts(".draft")).length === 0, `at ${width} × ${height}, a click on Oar Row drew a street`);
  }
});
