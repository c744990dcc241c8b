#!/usr/bin/env node
// Plays the House of Swanfell in a high-contrast theme, and measures what Chromium draws.
import { withTab } from "./lib/chromium.mjs";

const swanfell = "/?level=squire&dynasty=1";
const hide = element => element.style.setProperty("opacity", 0);

function expect(isRight, complaint) {
  if (isRight) return;
  console.log(`failed: ${complaint}`);
  process.exitCode = 1;
}

async function tickChildren(tab, parent, ...children) {
  for (const child of children) await tab.click(`[aria-label="${child}, child of ${parent}"]`);
}

// Expects each word in a picture to be easy to read on whatever is behind it, and returns them.
async function checkWords(tab, scene, picture) {
  const selector = `${picture} text`;
  const words = await tab.run(selector => [...document.querySelectorAll(selector)].map(text => text.textContent), selector);
  for (const [at, word] of words.entries()) {
    const contrast = (await tab.contrastsOfChange(selector, at, hide)).reduce((a, b) => Math.max(a, b));
    expect(contrast >= 4.5, `${scene}: "${word}" has a contrast of ${contrast.toFixed(1)}`);
  }
  return words;
}

// Lists the squares, on the diagonal too, that are mostly another color than the page.
async function filledSquares(tab) {
  const selector = ".grid tbody td";
  const labels = await tab.run(selector =>
    [...document.querySelectorAll(selector)].map(cell => cell.firstElementChild?.ariaLabel ?? "the diagonal"), selector);
  const filled = [];
  for (const [at, label] of labels.entries()) {
    const contrasts = await tab.contrastsOfChange(selector, at, hide);
    if (contrasts.filter(contrast => contrast > 1.1).length > contrasts.length / 2) filled.push(label);
  }
  return filled;
}

async function checkNamesAndShading(tab, theme) {
  await tab.open(swanfell, theme);
  await tickChildren(tab, "Wystan", "Joan");
  await tickChildren(tab, "Joan", "Leofric");
  await tab.click("[data-name=Joan] .member");
  const words = await checkWords(tab, theme, ".tapestry");
  for (const word of ["Wystan", "Joan", "Leofric", "Ivo", "Fulk", "Cecily", "Hilda", "father", "son", "Waiting for a place in the family"]) {
    expect(words.includes(word), `${theme}: "${word}" isn't in the tree`);
  }

  const filled = (await filledSquares(tab)).join("; ");
  const shaded = [
    "Joan, child of Leofric", "Joan, child of Ivo", "Joan, child of Fulk",
    "Leofric, child of Ivo", "Leofric, child of Fulk", "Ivo, child of Fulk",
  ];
  expect(filled == shaded.join("; "), `${theme}: the squares that look shaded are: ${filled}`);
}

await withTab(async tab => {
  for (const theme of ["light", "dark"]) await checkNamesAndShading(tab, theme);
});
