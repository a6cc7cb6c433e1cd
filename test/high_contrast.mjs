#!/usr/bin/env node
// Checks the built page under a light and a dark high-contrast theme, by the pixels that it shows.
import { recordOf, withChromium } from "./chromium.mjs";

const easyOpening = recordOf(2, "hatchling", "D2 D6 D3 D5 C3 E4 B3 E3 C3 F2");
const longGame = recordOf(1, "forager", "D2 D6 D3 D5 D2 E5 C2 F4 D3 E4 E3 E5 E4 D5 E5 C4 E6 D5 "
  + "C5 D3 A3 C3 B4 D3 B5 C3 C5 D3 D5 C3 E4 D3 E3 C3 D3 C4 E3 C3 D3 C4");
const blocked = recordOf(4, "forager", "D2 D6 D3 C5 E3 B4 F3 C5 E4 D5");

// The least contrast that WCAG allows for words, and for marks.
const readable = 4.5, visible = 3;

// Letters are drawn at twice the size, so that their strokes cover whole pixels.
const zoom = 2;

// Runs in the page. Keeps a picture's brightness under a name, for the functions below to measure.
async function keepPicture(name, png) {
  const bytes = Uint8Array.from(atob(png), letter => letter.charCodeAt(0));
  const picture = await createImageBitmap(new Blob([bytes]));
  const { width, height } = picture;
  const context = new OffscreenCanvas(width, height).getContext("2d");
  context.drawImage(picture, 0, 0);
  const { data } = context.getImageData(0, 0, width, height);
  const linear = byte => byte <= 10 ? byte / 3294.6 : ((byte / 255 + 0.055) / 1.055) ** 2.4;

  // Each pixel in a box has its luminance plus 0.05, so a contrast is one divided by another.
  window[name] = box => {
    const [left, top, right, bottom] =
      [box.left, box.top, box.right, box.bottom].map(edge => Math.round(edge * devicePixelRatio));
    const pixels = [];
    for (let y = Math.max(top, 0); y < Math.min(bottom, height); y++) {
      for (let x = Math.max(left, 0); x < Math.min(right, width); x++) {
        const at = 4 * (y * width + x), [red, green, blue] = data.subarray(at, at + 3);
        pixels.push(0.2126 * linear(red) + 0.7152 * linear(green) + 0.0722 * linear(blue) + 0.05);
      }
    }

    return pixels;
  };
  window.contrast = (one, other) => Math.max(one / other, other / one);
}

// Takes a picture with this style added, and keeps it in the page.
async function takePicture(tab, name, style = "") {
  await tab.run(text => {
    document.adoptedStyleSheets.push(new CSSStyleSheet());
    document.adoptedStyleSheets.at(-1).replaceSync(text);
  }, style);
  await tab.run(keepPicture, name, await tab.screenshot());
  await tab.run(() => void document.adoptedStyleSheets.pop());
}

// The words inside this element that are hard to tell from what's behind them. A theme lets no
// element's words be blanked without its other colors changing, so each run of them is wrapped.
async function faintWords(tab, selector) {
  await tab.run(within => {
    const runs = [], walker = document.createTreeWalker(document.body, NodeFilter.SHOW_TEXT);
    while (walker.nextNode()) runs.push(walker.currentNode);
    for (const run of runs) {
      const parent = run.parentElement;
      if (!run.data.trim() || !parent.closest(within) || parent.closest(".sr-only")) continue;
      const tag = parent instanceof SVGElement ? "tspan" : "span";
      const wrapper = document.createElementNS(parent.namespaceURI, tag);
      wrapper.dataset.words = "";
      run.replaceWith(wrapper);
      wrapper.append(run);
    }
  }, selector);
  await takePicture(tab, "shown");
  await takePicture(tab, "blank", `
    [data-words] { forced-color-adjust: none; color: transparent !important; fill: transparent }`);
  const words = await tab.run(() => [...document.querySelectorAll("[data-words]")]
    .filter(wrapper => wrapper.checkVisibility({ opacityProperty: true }))
    .map(wrapper => {
      const box = wrapper.getBoundingClientRect(), behind = blank(box);
      const best = shown(box).reduce((most, it, i) => Math.max(most, contrast(it, behind[i])), 0);
      return { text: wrapper.textContent.trim(), best };
    }));
  if (words.length === 0) throw new Error(`there are no words in ${selector}`);
  return words.filter(it => it.best < readable).map(it => `"${it.text}" ${it.best.toFixed(1)}`);
}

// The name of the one element of these whose outline and fill have over twice the ink of any other.
async function standingOut(tab, selector) {
  await takePicture(tab, "bare", `:is(${selector}) > * { visibility: hidden }`);
  const [most, next] = await tab.run((among, least) => {
    const [paper] = bare(new DOMRect(0, 0, 1, 1));
    return [...document.querySelectorAll(among)].map(element => ({
      name: element.ariaLabel ?? element.textContent.replace(/\s+/g, " ").trim(),
      ink: bare(element.getBoundingClientRect()).filter(it => contrast(it, paper) >= least).length,
    })).sort((one, other) => other.ink - one.ink);
  }, selector, visible);
  return most.ink > 2 * next.ink ? most.name : "none";
}

const newGame = "header > button:last-child";

// Each has a game, what to press in it, and any row in which one element is marked, by its name.
const screens = [
  { name: "a turn", game: easyOpening, marked: { ".reasoning li": "Chosen: F2 +0.5" } },
  {
    name: "a plan",
    game: easyOpening,
    presses: ["[data-tile=D3]", "[data-tile=C3]", "[data-tile=D3]"],
    marked: {
      "[data-turn='6'] .offer": "Turn 6: crawl south-west",
      "[data-turn='7'] .offer": "Turn 7: crawl north-east",
      "[data-turn='8'] .offer": "Turn 8: crawl south-west",
      ".timeline .turn": "Turn 9",
    },
  },
  { name: "a blocked snail", game: blocked, presses: [".rest"] },
  { name: "a refused pick", game: blocked, presses: ["[data-tile=A1]"] },
  { name: "the skills", game: blocked, presses: ["[role=combobox]"], within: "[role=listbox]" },
  { name: "the rules", game: blocked, presses: ["header .ghost:not(.icon)"], within: "dialog" },
  { name: "a new game", game: blocked, presses: [newGame], within: "dialog" },
  { name: "a question", game: blocked, presses: [newGame, "dialog .primary"], within: "dialog" },
  { name: "a try's ending", game: { ...longGame, first_game: longGame.moves }, until: ".point" },
  { name: "a turning point", game: longGame, presses: [".point"] },
  {
    name: "two people's turning points",
    game: { ...longGame, skill: null },
    presses: [".steel .point"],
    marked: { ".point": "Turn 17 cost 1.0 C3 taken E2 better" },
  },
];

await withChromium(async openTab => {
  const tab = await openTab();
  for (const scheme of ["light", "dark"]) {
    function expect(what, found, wanted) {
      if (String(found) === String(wanted)) return;
      console.error(`${scheme}, ${what}: expected [${wanted}], and found [${found}]`);
      process.exitCode = 1;
    }

    await tab.send("Emulation.setDeviceMetricsOverride", {
      width: 1280, height: 800, deviceScaleFactor: zoom, mobile: false,
    });
    await tab.send("Emulation.setEmulatedMedia", {
      features: [
        { name: "forced-colors", value: "active" },
        { name: "prefers-color-scheme", value: scheme },
        { name: "prefers-reduced-motion", value: "reduce" },
      ],
    });

    for (const { name, game, presses = [], until, within = "body", marked = {} } of screens) {
      await tab.open(game);
      for (const selector of presses) await tab.click(selector);
      await tab.waitFor(until ?? within);
      for (const [row, wanted] of Object.entries(marked)) {
        expect(`what stands out in ${name}`, await standingOut(tab, row), wanted);
      }

      expect(`faint words in ${name}`, await faintWords(tab, within), []);
    }
  }
});
