#!/usr/bin/env node
// Prints bench sheets to PDF, and reads them back. A page test's sheet isn't divided into pages.
import { withChromium } from "./support/chromium.mjs";
import { pagesOf } from "./support/pdf.mjs";

const papers = { A4: [8.27, 11.69], "US Letter": [8.5, 11] };

const plates = [
  { samples: 24, steps: 59, pool: "99.80 µL at 4.00 nM" },
  { samples: 96, steps: 288, pool: "135.10 µL at 2.95 nM" },
  { samples: 96, usesSubPools: true, steps: 101, pool: "99.80 µL at 4.00 nM" },
  { samples: 384, steps: 1152, pool: "604.10 µL at 0.66 nM" },
];

async function openSheet(openTab, { samples, usesSubPools }) {
  const lines = ["Sample,Tag,nM,Volume,Genome (Mb),Depth"];
  for (let n = 1; n <= samples; n++) lines.push(`Line ${n},UDI-${n},${10 + n % 31},20,100,2`);
  const tab = await openTab();
  await tab.click("Import");
  await tab.type("List of samples", lines.join("\n"));
  await tab.click("Replace all");
  if (usesSubPools) await tab.click("Use sub-pools");
  await tab.click("Bench sheet");
  return tab;
}

const textsOn = (tab, selector) =>
  tab.run(it => [...document.querySelectorAll(it)].map(found => found.textContent), selector);

const unspaced = text => text.replace(/\s/g, "");

// What's wrong with a printout that should have these steps, and then the closing line.
function faultsIn(pages, steps, closing) {
  const wanted = [...steps, closing];
  const printed = unspaced(pages.flatMap(page => page.texts).map(it => it.text).join(""));
  let from = 0;
  for (const text of wanted) {
    from = printed.indexOf(unspaced(text), from) + 1;
    if (from === 0) return [`“${text}” is missing, or out of order.`];
  }

  const { texts } = pages.findLast(page => page.texts.length > 0);
  const mix = texts.find(it => it.text.startsWith("Mix well"));
  const lowest = texts.filter(it => it.bottom > mix?.top).map(it => it.text).join("");
  return unspaced(lowest) === unspaced(closing) ? [] : ["The closing line isn't alone at the end."];
}

function report(what, faults) {
  if (faults.length === 0) return;
  console.error(`${what}: ${faults.slice(0, 3).join(" ")}`);
  process.exitCode = 1;
}

await withChromium(async openTab => {
  for (const plate of plates) {
    const tab = await openSheet(openTab, plate);
    const steps = await textsOn(tab, ".line");
    const name = JSON.stringify(plate);
    if (steps.length !== plate.steps) report(name, [`It has ${steps.length} steps.`]);
    for (const [paper, [paperWidth, paperHeight]] of Object.entries(papers)) {
      const { data } = await tab.command("Page.printToPDF", { paperWidth, paperHeight });
      const pages = pagesOf(Buffer.from(data, "base64"));
      report(`${name} on ${paper}`, faultsIn(pages, steps, `Mix well. The pool is ${plate.pool}.`));
    }
    await tab.close();
  }
});
