#!/usr/bin/env node
// Prints long tables to PDF and reads each page back, since a page test can't see where pages break.
import assert from "node:assert/strict";
import { pagesOf } from "./support/pdf.mjs";
import { withPrinter } from "./support/printer.mjs";

const a4 = [8.27, 11.69];

const listOf = (size, item) => Array.from({ length: size }, (_, at) => item(at));
const squeezed = (parts) => parts.join("").replace(/\s/g, "");

function wire() {
  const extensions = [
    "0.6 0.6", "1.0 1.1", "1.4 1.4", "1.8 1.8", "2.2 2.3", "3.1 3.0", "3.0 3.1", "3.4 3.4",
  ];
  const diameters = "0.48 0.47 0.49 0.48 0.47 0.49 0.48 0.48 0.47 0.49";
  return {
    title: "The wire, with 32 rows",
    graph: { x: 7, y: 6 },
    columns: [
      ["L", "Length", "m", { constant: [{ division: 0.001 }, "2.715"] }],
      ["d", "Diameter", "mm", { constant: [{ division: 0.01, zero_error: 0.02 }, diameters] }],
      ["A", "Area", "mm²", { formula: "pi * d^2 / 4" }],
      ["m", "Load", "kg", { reading: { division: 0.02 } }],
      ["x", "Extension", "mm", { reading: { division: 0.1, zero_error: 0.2 } }],
      ["σ", "Stress", "MPa", { formula: "9.81 * m / A" }],
      ["ε", "Strain", "mm/m", { formula: "x / L" }],
    ].map(([symbol, label, unit, kind], at) => ({ id: at + 1, symbol, label, unit, kind })),
    rows: listOf(32, (row) => ({
      cells: [[4, (0.5 + 0.5 * row).toFixed(2)], [5, extensions[row] ?? (0.6 + 0.4 * row).toFixed(1)]],
    })),
  };
}

// The last `width` columns are those in the table.
async function check(print, lab, width, paper) {
  const { values, pdf } = await print(lab, paper);
  const pages = pagesOf(pdf), columns = lab.columns.slice(-width), faults = new Set();
  for (const { symbol, kind } of lab.columns.filter((it) => it.kind.constant)) {
    if (!pages.some((page) => page.includes(squeezed([kind.constant[1]])))) {
      faults.add(`${symbol} has lost repeats`);
    }
  }

  lab.rows.forEach((row, at) => {
    const typed = new Map(row.cells);
    const cells = columns.flatMap((column, across) => [typed.get(column.id), values[at][across]]);
    const page = pages.findIndex((text) => text.includes(squeezed([at + 1, ...cells])));
    if (page < 0) return faults.add(`row ${at + 1} isn't whole on any page`);
    if (!columns.every((it) => pages[page].includes(`${it.symbol}(${it.unit})`))) {
      faults.add(`page ${page + 1} has no headings`);
    }
  });

  assert.ok(faults.size == 0, `${lab.title}: ${[...faults].join(", ")}`);
}

await withPrinter(async (print) => {
  await check(print, wire(), 4, a4);
});
