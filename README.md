# Lab Observation Table

A student's table of readings that carries instrument uncertainty through calculated columns, fits a line and shows which measurement limits the answer. It's one web page with no server, and keeps its notebook in the browser. It's written in Stet, whose pages are experimental, and has only been tried in Chromium.

    stet run --watch    # serves it at http://127.0.0.1:8080, with Node 22.15 or later
    stet test
    stet prove

## Using it

It opens on an example with one misread row. For your own, press **New experiment**.

1. Add a column of **Readings** for each instrument, with its smallest division and zero error. Add what every row shares, such as a wire's diameter, as **Measured once**.
2. Type the readings, with a space between repeats, or paste them from a spreadsheet.
3. Add a **Formula** such as `(t / 20)^2`, and pick two columns to plot.
4. Under **What to find**, write the answer in terms of `slope`, `intercept` and what was measured once.

The page marks the readings that are worth taking again, and gives the rounded result, a ranking of its sources of error and one worked row. **Export** prints a report, or saves a CSV or a file for a lab partner to open. **Method** explains the calculation, and has the settings that courses differ on.

### Two repeats that disagree

A cell with exactly two repeats in use is marked when they differ by more than √2 × the usual scatter × the margin. This needs no graph.

- The usual scatter is the standard deviation pooled over the column's other cells, or one reading's uncertainty from the division if that's larger. Excluded rows and excluded repeats don't count.
- The margin is the one that three repeats get: Student's t at 99% for the degrees of freedom of those other cells, or 3 if they have more than ten.
- A pair isn't judged if no other cell of its column has repeats in use, if it's measured once, or if its row is excluded.

The page can't know which of the two is wrong, so it names both, and offers to exclude either.

## The rules that it keeps

The proofs are about the code in site/src/rules. That the page shows what that code gives is only tested.

| Rule | Proved | Only tested |
|-|-|-|
| Rounding affects only what's displayed | The analysis, from readings to ranking, never calls the functions that round for display. | Changing the number of figures changes nothing that's worked out. The CSV is unrounded. |
| A result ends at the same decimal place as its uncertainty | The two are always written with the same number of decimals. | That they're the nearest numbers at the right place, and that whole numbers such as 340 ± 20 end together too. |
| A reading used twice is one measurement | The function that carries uncertainty adds each use of a measurement to the one term that it keeps for it. Short of overflow, x − x depends on no measurement. No two columns share an id or a symbol. | The derivatives, against nudged readings. That formulas, chains of columns, the fit and the answer all use that function rightly. |
| Suspect readings stay in until they're excluded | When there's a line, the rows that it lists as fitted are exactly those that can be plotted and aren't excluded. Likewise, a cell lists as used every repeat that isn't excluded. Undo aside, no edit changes which rows are excluded, other than excluding one, putting one back or deleting one. | That the line and the mean are right for those lists, and that a line is found when there is one. Which readings are marked. That marking a pair changes no number. That excluding one repeat, or putting it back, leaves every other as it was, even at a double click. |
| Whether a pair is marked doesn't depend on which was typed first | The function that judges a pair gives a cell of just two readings the same verdict in either order. When it marks a cell, the two readings that it names are the only ones in use there. | The same with excluded repeats in the cell. The limit itself, and which other cells set it, against a model in whole numbers. |

It's also proved that typing in a cell changes no other row's or column's readings in the table, that a refused paste or column changes nothing, and that the ranking is in order of its shares. The means, the fit, the shares and the drawing are only tested, against figures that were worked out by hand or by a separate script.

## What it decides for you

The brief leaves these open.

- One reading is uncertain by half a division, unless you choose otherwise. That's added in quadrature to the standard error of a cell's repeats. The zero error is subtracted, and is taken as exact.
- Each row's readings are independent of the other rows'. What's measured once is shared, so it doesn't average away.
- An uncertainty has one figure, or two if the first is 1, unless you choose otherwise. A half rounds away from zero.
- The line is weighted by the uncertainty in both x and y, unless you turn that off. Scatter beyond what the instruments explain is added as a source of error, but points that line up too well never shrink the uncertainty.
- A row that's blank or unreadable in a plotted column isn't in the fit. The note under the graph counts the rows that are.
- A result agrees with an accepted value if it's within twice its uncertainty, and disagrees beyond three times.
- A decimal comma is refused, since `20,21` could be one reading or two.

## Limits

- Uncertainty is carried to first order, which is poor where it's a large part of the value, or at a turning point.
- A misreading widens the scatter that the rest of its column is judged by, so two bad pairs in a short column can hide each other.
- Units are only labels, and aren't converted. Angles are in radians, and the page warns if you take the sine of a column in degrees.
- Two numbers that agree to 13 figures are taken to cancel exactly, since what's left is a float's noise.
- It's meant for a lab's tens of rows. With a thousand, each entry takes about a second.
- Undo lasts until the page is reloaded, or another tab changes the notebook.

## The code

- site/src/rules has the calculation, with no vars or views. Start at analysis.stet and quantity.stet.
- site/src/bench.stet has the page's state, and site/src/views has its views.

It uses Stet's look, data table, undo, dialogs, menus, toasts, tooltips, shortcuts, icons and file button. These parts might have fitted, and were left:

- The data table's `grid` has no place for a heading of one's own, and refuses a paste that runs past the last row. So the cells are plain fields in a `data_table.Table`, and only its clipboard reader is used.
- `CodeField` edits many lines, where a formula is one line and Enter should save it.
- `zoomable` would enlarge the graph without redrawing its axes, and the residuals already show the small differences.
- `panes` fill a parent of fixed size, where this page scrolls and prints as one report.
- `sortable` isn't needed, since the order of rows and columns changes no result.
