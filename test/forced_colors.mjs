#!/usr/bin/env node
// Plays the House of Swanfell in a high-contrast theme, and measures what Chromium draws.
import fs from "node:fs";
import { withTab } from "./lib/chromium.mjs";

const swanfell = "/?level=squire&dynasty=1";
const hide = element => element.style.setProperty("opacity", 0);

function expect(isRight, complaint) {
  if (isRight) return;
  console.log(`failed: ${complaint}`);
  process.exitCode = 1;
}

async function tickChildren(tab, parent, ...children) {
  for (const child of children) await tab.click(`[aria-label="${child}, child of ${parent}"]`);
}

// Expects each word in a picture to be easy to read on whatever is behind it, and returns them.
async function checkWords(tab, scene, picture) {
  const selector = `${picture} text`;
  const words = await tab.run(selector => [...document.querySelectorAll(selector)].map(text => text.textContent), selector);
  for (const [at, word] of words.entries()) {
    if (word == "") continue;
    const contrast = (await tab.contrastsOfChange(selector, at, hide)).reduce((a, b) => Math.max(a, b));
    expect(contrast >= 4.5, `${scene}: "${word}" has a contrast of ${contrast.toFixed(1)}`);
  }
  return words;
}

// Lists the squares, on the diagonal too, that are mostly another color than the page.
async function filledSquares(tab) {
  const selector = ".grid tbody td";
  const labels = await tab.run(selector =>
    [...document.querySelectorAll(selector)].map(cell => cell.firstElementChild?.ariaLabel ?? "the diagonal"), selector);
  const filled = [];
  for (const [at, label] of labels.entries()) {
    const contrasts = await tab.contrastsOfChange(selector, at, hide);
    if (contrasts.filter(contrast => contrast > 1.1).length > contrasts.length / 2) filled.push(label);
  }
  return filled;
}

async function checkNamesAndShading(tab, theme) {
  await tab.open(swanfell, theme);
  await tickChildren(tab, "Wystan", "Joan");
  await tickChildren(tab, "Joan", "Leofric");
  await tab.click("[data-name=Joan] .member");
  const words = await checkWords(tab, theme, ".tapestry");
  for (const word of ["Wystan", "Joan", "Leofric", "Ivo", "Fulk", "Cecily", "Hilda", "father", "son", "Waiting for a place in the family"]) {
    expect(words.includes(word), `${theme}: "${word}" isn't in the tree`);
  }

  const filled = (await filledSquares(tab)).join("; ");
  const shaded = [
    "Joan, child of Leofric", "Joan, child of Ivo", "Joan, child of Fulk",
    "Leofric, child of Ivo", "Leofric, child of Fulk", "Ivo, child of Fulk",
  ];
  expect(filled == shaded.join("; "), `${theme}: the squares that look shaded are: ${filled}`);
}

async function putHildaBehindIvo(tab) {
  await tab.press('[aria-label="Move Hilda’s place"]', " ", "ArrowLeft", "ArrowLeft", "ArrowLeft", " ");
}

async function askForHint(tab) {
  await tab.press(".square", "h");
  await tab.waitFor(".hinted");
}

// Between them, these show every kind of word in a tree and every sign below.
const scenes = {
  async "a blank sheet's hint"(tab) {
    await askForHint(tab);
  },
  async "a hint about a remark"(tab) {
    await tickChildren(tab, "Leofric", "Ivo", "Hilda");
    await askForHint(tab);
  },
  async "a hint about a reign"(tab) {
    await tickChildren(tab, "Wystan", "Leofric", "Joan");
    await askForHint(tab);
  },
  async "a hint about a place"(tab) {
    await putHildaBehindIvo(tab);
    await tickChildren(tab, "Leofric", "Hilda", "Ivo");
    await askForHint(tab);
  },
  async "a refusal"(tab) {
    await tickChildren(tab, "Wystan", "Joan", "Fulk");
    await tickChildren(tab, "Fulk", "Leofric");
    await tickChildren(tab, "Leofric", "Hilda", "Ivo");
    await tickChildren(tab, "Ivo", "Cecily");
    await tab.press('[aria-label="Joan, child of Ivo"]', "x");
    await tab.click(".gilt");
    await tab.click("[data-name=Ivo] .member");
  },
};

// A sign is something that the page tells by how an element looks. Each has a selector, and a
// change that takes the sign away.
const byClass = name => [`.${name}`, `element => element.classList.remove("${name}")`];
const byAttribute = (name, value, plain) => [`[${name}=${value}]`, `element => element.setAttribute("${name}", "${plain}")`];

// Any class that a view switches on is a sign, unless it tells nothing or something else says it:
// a tick, a seal, the herald's heading or a missing handle.
const noSigns = ["long", "veiled", "settled", "disagrees", "refused", "crowned"];
const switched = fs.globSync("site/src/**/*.stet")
  .flatMap(file => [...fs.readFileSync(file, "utf8").matchAll(/ class\.([\w-]+)=/g)].map(match => match[1]));
const signs = [
  ...[...new Set(switched)].filter(name => !noSigns.includes(name)).map(byClass),
  ...["chosen", "looping", "claimant"].map(byClass),
  [".figure.crowned", byClass("crowned")[1]],
  byAttribute("data-standing", "agrees", "untested"),
  byAttribute("data-standing", "disagrees", "untested"),
  byAttribute("aria-selected", "true", "false"),
  [".segmented [aria-pressed=true]", byAttribute("aria-pressed", "true", "false")[1]],
  [".descent", hide],
  [".loose", hide],
];

// Lists one match of each kind that isn't in `seen`, by its position among the matches.
async function newKinds(tab, selector, seen) {
  const kinds = await tab.run(selector => [...document.querySelectorAll(selector)].map(element =>
    [element.closest("ol, ul, table, section, header"), element]
      .map(part => [part.localName, ...part.classList].join(".").replace(/\.robe-\d+/, "")).join(" ")), selector);
  return [...kinds.entries()].filter(([, kind]) => !seen.has(kind) && seen.add(kind));
}

async function checkEveryScene(tab, theme) {
  const seen = new Map(signs.map(([selector]) => [selector, new Set()]));
  for (const [scene, play] of Object.entries(scenes)) {
    await tab.open(swanfell, theme);
    await play(tab);
    await checkWords(tab, `${theme}, ${scene}`, ".tapestry");
    for (const [selector, takeAway] of signs) {
      for (const [at, kind] of await newKinds(tab, selector, seen.get(selector))) {
        // WCAG asks for 3 to 1 in a graphic. These pixels come to a dot that's five across.
        const contrasts = await tab.contrastsOfChange(selector, at, takeAway, 8);
        const standsOut = contrasts.filter(contrast => contrast >= 3).length >= 80;
        expect(standsOut, `${theme}, ${scene}: ${selector} doesn't stand out on ${kind}`);
      }
    }
  }

  for (const [selector, kinds] of seen) expect(kinds.size > 0, `no scene has ${selector}`);
  await tab.click(".masthead > button");
  await tab.waitFor("dialog[open]");
  await checkWords(tab, `${theme}, the help`, "dialog figure");
}

await withTab(async tab => {
  for (const theme of ["light", "dark"]) {
    await checkNamesAndShading(tab, theme);
    await checkEveryScene(tab, theme);
  }
});
