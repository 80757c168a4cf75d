#!/usr/bin/env node
// Prints long tables to PDF and reads each page back, since a page test can't see where pages break.
import { pagesOf } from "./support/pdf.mjs";
import { withPrinter } from "./support/printer.mjs";

const a4 = [8.27, 11.69], letter = [8.5, 11], a4_sideways = [11.69, 8.27];

const listOf = (size, item) => Array.from({ length: size }, (_, at) => item(at));
const squeezed = (parts) => parts.join("").replace(/\s/g, "");

function wire() {
  const extensions = [
    "0.6 0.6", "1.0 1.1", "1.4 1.4", "1.8 1.8", "2.2 2.3", "3.1 3.0", "3.0 3.1", "3.4 3.4",
  ];
  const diameters = "0.48 0.47 0.49 0.48 0.47 0.49 0.48 0.48 0.47 0.49";
  return {
    title: "The wire, with 32 rows",
    graph: { x: 7, y: 6 },
    columns: [
      ["L", "Length", "m", { constant: [{ division: 0.001 }, "2.715"] }],
      ["d", "Diameter", "mm", { constant: [{ division: 0.01, zero_error: 0.02 }, diameters] }],
      ["A", "Area", "mm²", { formula: "pi * d^2 / 4" }],
      ["m", "Load", "kg", { reading: { division: 0.02 } }],
      ["x", "Extension", "mm", { reading: { division: 0.1, zero_error: 0.2 } }],
      ["σ", "Stress", "MPa", { formula: "9.81 * m / A" }],
      ["ε", "Strain", "mm/m", { formula: "x / L" }],
    ].map(([symbol, label, unit, kind], at) => ({ id: at + 1, symbol, label, unit, kind })),
    rows: listOf(32, (row) => ({
      cells: [[4, (0.5 + 0.5 * row).toFixed(2)], [5, extensions[row] ?? (0.6 + 0.4 * row).toFixed(1)]],
    })),
  };
}

// Returns a table of this many columns, with any number of rows, repeats and exclusions.
function drawn(seed, width) {
  let state = seed;
  const below = (limit) => (state = (state * 48271) % 2147483647) % limit;
  const gap = [" ", " ", ", ", ";"][below(4)];
  const repeats = (most) => {
    const readings = listOf(1 + below(most), () => (20 + below(1000) / 100).toFixed(2));
    return readings.map((it, at) => (at > 0 && below(8) == 0 ? `[${it}]` : it)).join(gap);
  };

  const instrument = { division: 0.01, percent: below(2) };
  const kinds = [
    ...listOf(1 + below(3), () => ({ constant: [instrument, repeats(40)] })),
    ...listOf(width, (at) => (at % 3 == 2 ? { formula: "a^2 / b" } : { reading: instrument })),
  ];
  const columns = kinds.map((kind, at) => ({
    id: at + 1,
    symbol: kind.constant ? `k${at}` : "abcdefgh"[at + width - kinds.length],
    label: ["", "Time", "Time for twenty swings of the bob"][below(3)],
    unit: "s",
    kind,
  }));

  const most = [1, 3, 10, 25][below(4)];
  return {
    title: `Table ${seed}`,
    columns,
    rows: listOf(20 + below(40), () => ({
      cells: columns.filter((it) => it.kind.reading).map((it) => [it.id, repeats(most)]),
      is_excluded: below(10) == 0,
    })),
  };
}

// The last `width` columns are those in the table.
async function check(print, lab, width, paper) {
  const { values, pdf } = await print(lab, paper);
  const pages = pagesOf(pdf), columns = lab.columns.slice(-width), faults = new Set();
  for (const { symbol, kind } of lab.columns.filter((it) => it.kind.constant)) {
    if (!pages.some((page) => page.includes(squeezed([kind.constant[1]])))) {
      faults.add(`${symbol} has lost repeats`);
    }
  }

  lab.rows.forEach((row, at) => {
    const typed = new Map(row.cells);
    const cells = columns.flatMap((column, across) => [typed.get(column.id), values[at][across]]);
    const page = pages.findIndex((text) => text.includes(squeezed([at + 1, ...cells])));
    if (page < 0) return faults.add(`row ${at + 1} isn't whole on any page`);
    if (!columns.every((it) => pages[page].includes(`${it.symbol}(${it.unit})`))) {
      faults.add(`page ${page + 1} has no headings`);
    }
  });

  if (faults.size == 0) return;
  console.error(`${lab.title}: ${[...faults].join(", ")}`);
  process.exitCode = 1;
}

await withPrinter(async (print) => {
  await check(print, wire(), 4, a4);
  for (let seed = 1; seed <= 12; seed++) {
    const width = 1 + (seed % 8);
    await check(print, drawn(seed, width), width, [a4, letter, a4_sideways][seed % 3]);
  }
});
