#!/usr/bin/env node
// Prints bench sheets to PDF, and reads them back. A page test's sheet isn't divided into pages.
import { withChromium } from "./support/chromium.mjs";
import { pagesOf } from "./support/pdf.mjs";

const papers = { A4: [8.27, 11.69], "US Letter": [8.5, 11] };

const plates = [
  { samples: 24, steps: 59, pool: "99.80 µL at 4.00 nM" },
  { samples: 96, steps: 288, pool: "135.10 µL at 2.95 nM" },
  { samples: 96, usesSubPools: true, steps: 101, pool: "99.80 µL at 4.00 nM" },
  { samples: 384, steps: 1152, pool: "604.10 µL at 0.66 nM" },
];

// Sheets whose pages break in other places: in a sub-pool, among fills, long names or warnings.
const variedPlates = Array.from({ length: 12 }, (_, at) => ({
  samples: at === 10 ? 150 : 9 + at * 37 % 61,
  usesSubPools: at % 2 === 1,
  maximum: at % 3 === 0 ? "5" : "",
  name: at % 4 < 2 ? "Line" : "Herbarium moss from the north face of the old quarry, plot",
  well: at % 5 < 2 ? "A01" : "",
}));

async function openSheet(openTab, { samples, usesSubPools, maximum, name = "Line", well = "" }) {
  const lines = ["Sample,Tag,nM,Volume,Genome (Mb),Depth,Well"];
  for (let n = 1; n <= samples; n++) {
    lines.push(`"${name} ${n}",UDI-${n},${10 + n % 31},20,100,2,${well}`);
  }
  const tab = await openTab();
  await tab.click("Import");
  await tab.type("List of samples", lines.join("\n"));
  await tab.click("Replace all");
  if (usesSubPools) await tab.click("Use sub-pools");
  if (maximum) await tab.type("Maximum, µL", maximum);
  await tab.click("Bench sheet");

  // Someone who prints by the keyboard may have the focus on the whole sheet.
  await tab.run(() => {
    for (const button of document.querySelectorAll(".concerns [aria-expanded]")) button.click();
    document.querySelector(".screen").focus({ focusVisible: true });
  });
  return tab;
}

const textsOn = (tab, selector) =>
  tab.run(it => [...document.querySelectorAll(it)].map(found => found.textContent), selector);

const unspaced = text => text.replace(/\s/g, "");

// Boxes that only touch don't count.
const overlap = (a, b) =>
  Math.min(a.right, b.right) - Math.max(a.left, b.left) > 1 && a.top < b.bottom && b.top < a.bottom;

// Each text that's cut off by the margin, or has another text or a rule over it.
function illegibleIn({ area, texts, rules }) {
  const inked = texts.filter(it => it.text.trim() !== "");
  return inked.flatMap((it, at) => {
    const other = inked.slice(at + 1).find(later => overlap(it, later));
    if (other) return `“${other.text}” is printed over “${it.text}”.`;
    if (rules.some(rule => overlap(it, rule))) return `A rule runs through “${it.text}”.`;
    const isInside = it.top >= area.top && it.bottom <= area.bottom && it.right <= area.right + 1;
    return isInside ? [] : `“${it.text}” is cut off.`;
  });
}

// What's wrong with the order of a printout that should have these steps, and then the closing line.
function misplacedIn(pages, steps, closing) {
  const wanted = [...steps, closing];
  const printed = unspaced(pages.flatMap(page => page.texts).map(it => it.text).join(""));
  let from = 0;
  for (const text of wanted) {
    from = printed.indexOf(unspaced(text), from) + 1;
    if (from === 0) return [`“${text}” is missing, or out of order.`];
  }

  const { texts } = pages.findLast(page => page.texts.length > 0);
  const mix = texts.find(it => it.text.startsWith("Mix well"));
  const lowest = texts.filter(it => it.bottom > mix?.top).map(it => it.text).join("");
  return unspaced(lowest) === unspaced(closing) ? [] : ["The closing line isn't alone at the end."];
}

function report(what, faults) {
  if (faults.length === 0) return;
  console.error(`${what}: ${faults.slice(0, 3).join(" ")}`);
  process.exitCode = 1;
}

await withChromium(async openTab => {
  for (const plate of [...plates, ...variedPlates]) {
    const tab = await openSheet(openTab, plate);
    const steps = await textsOn(tab, ".line"), [closing] = await textsOn(tab, ".result");
    const name = JSON.stringify(plate);
    if (plate.pool && (steps.length !== plate.steps || closing !== `Mix well. The pool is ${plate.pool}.`)) {
      report(name, [`It has ${steps.length} steps, and then “${closing}”`]);
    }
    for (const [paper, [paperWidth, paperHeight]] of Object.entries(papers)) {
      const { data } = await tab.command("Page.printToPDF", { paperWidth, paperHeight });
      const pages = pagesOf(Buffer.from(data, "base64"));
      report(`${name} on ${paper}`, [...pages.flatMap(illegibleIn), ...misplacedIn(pages, steps, closing)]);
    }
    await tab.close();
  }
});
