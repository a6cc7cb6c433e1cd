#!/usr/bin/env node
// Checks the built page under a light and a dark high-contrast theme, by the pixels that it shows.
import { recordOf, withChromium } from "./chromium.mjs";

const easyOpening = recordOf(2, "hatchling", "D2 D6 D3 D5 C3 E4 B3 E3 C3 F2");
const longGame = recordOf(1, "forager", "D2 D6 D3 D5 D2 E5 C2 F4 D3 E4 E3 E5 E4 D5 E5 C4 E6 D5 C5 D3 "
  + "A3 C3 B4 D3 B5 C3 C5 D3 D5 C3 E4 D3 E3 C3 D3 C4 E3 C3 D3 C4");

// The least contrast that WCAG allows for words, and for marks.
const readable = 4.5, visible = 3;

// Letters are drawn at twice the size, so that their strokes cover whole pixels.
const zoom = 2;

// Runs in the page. Keeps a picture's brightness under a name, for the functions below to measure.
async function keepPicture(name, png) {
  const bytes = Uint8Array.from(atob(png), letter => letter.charCodeAt(0));
  const picture = await createImageBitmap(new Blob([bytes]));
  const { width, height } = picture;
  const context = new OffscreenCanvas(width, height).getContext("2d");
  context.drawImage(picture, 0, 0);
  const { data } = context.getImageData(0, 0, width, height);
  const linear = byte => byte <= 10 ? byte / 3294.6 : ((byte / 255 + 0.055) / 1.055) ** 2.4;

  // Each pixel in a box has its luminance plus 0.05, so a contrast is one divided by another.
  window[name] = box => {
    const [left, top, right, bottom] =
      [box.left, box.top, box.right, box.bottom].map(edge => Math.round(edge * devicePixelRatio));
    const pixels = [];
    for (let y = Math.max(top, 0); y < Math.min(bottom, height); y++) {
      for (let x = Math.max(left, 0); x < Math.min(right, width); x++) {
        const at = 4 * (y * width + x), [red, green, blue] = data.subarray(at, at + 3);
        pixels.push(0.2126 * linear(red) + 0.7152 * linear(green) + 0.0722 * linear(blue) + 0.05);
      }
    }

    return pixels;
  };
  window.contrast = (one, other) => Math.max(one / other, other / one);
}

// Takes a picture with this style added, and keeps it in the page.
async function takePicture(tab, name, style = "") {
  await tab.run(text => {
    document.adoptedStyleSheets.push(new CSSStyleSheet());
    document.adoptedStyleSheets.at(-1).replaceSync(text);
  }, style);
  await tab.run(keepPicture, name, await tab.screenshot());
  await tab.run(() => void document.adoptedStyleSheets.pop());
}

// The words inside these elements that are hard to tell from what's behind them.
async function faintWords(tab, selector) {
  await takePicture(tab, "shown");
  await takePicture(tab, "blank", `
    * { -webkit-text-fill-color: transparent !important }
    text { fill: transparent !important }`);
  const words = await tab.run(within => {
    const found = [], walker = document.createTreeWalker(document.body, NodeFilter.SHOW_TEXT);
    while (walker.nextNode()) {
      const text = walker.currentNode.data.trim(), parent = walker.currentNode.parentElement;
      if (!text || !parent.closest(within) || parent.closest(".sr-only")) continue;
      if (!parent.checkVisibility({ opacityProperty: true })) continue;
      const range = new Range();
      range.selectNode(walker.currentNode);
      const box = range.getBoundingClientRect(), behind = blank(box);
      const best = shown(box).reduce((most, it, i) => Math.max(most, contrast(it, behind[i])), 0);
      found.push({ text, best });
    }

    return found;
  }, selector);
  if (words.length === 0) throw new Error(`there are no words in ${selector}`);
  return words.filter(it => it.best < readable).map(it => `"${it.text}" ${it.best.toFixed(1)}`);
}

// The name of the one element of these whose outline and fill have over twice the ink of any other.
async function standingOut(tab, selector) {
  await takePicture(tab, "bare", `:is(${selector}) > * { visibility: hidden }`);
  const [most, next] = await tab.run((among, least) => {
    const [paper] = bare(new DOMRect(0, 0, 1, 1));
    return [...document.querySelectorAll(among)].map(element => ({
      name: element.ariaLabel ?? element.textContent,
      ink: bare(element.getBoundingClientRect()).filter(it => contrast(it, paper) >= least).length,
    })).sort((one, other) => other.ink - one.ink);
  }, selector, visible);
  return most.ink > 2 * next.ink ? most.name : "none";
}

await withChromium(async openWindow => {
  const tab = await openWindow();
  for (const scheme of ["light", "dark"]) {
    function expect(what, found, wanted) {
      if (String(found) === String(wanted)) return;
      console.error(`${scheme}, ${what}: expected [${wanted}], and found [${found}]`);
      process.exitCode = 1;
    }

    await tab.send("Emulation.setDeviceMetricsOverride", {
      width: 1280, height: 800, deviceScaleFactor: zoom, mobile: false,
    });
    await tab.send("Emulation.setEmulatedMedia", {
      features: [
        { name: "forced-colors", value: "active" },
        { name: "prefers-color-scheme", value: scheme },
        { name: "prefers-reduced-motion", value: "reduce" },
      ],
    });

    await tab.open(easyOpening);
    await tab.plan("D3 C3 D3");
    for (const [turn, heading] of [[6, "south-west"], [7, "north-east"], [8, "south-west"]]) {
      const found = await standingOut(tab, `[data-turn="${turn}"] .offer`);
      expect("the planned segment", found, `Turn ${turn}: crawl ${heading}`);
    }

    await tab.open(longGame);
    await tab.click(".point");
    expect("faint words at a turning point", await faintWords(tab, ".point, .plot, .due"), []);
  }
});
