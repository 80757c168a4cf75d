# Lab Observation Table

A student's table of readings that carries instrument uncertainty through calculated columns, fits a line and shows which measurement limits the answer. It's one web page with no server, and keeps its notebook in the browser. It's written in Stet, whose pages are experimental, and has only been tried in Chromium.

    stet run --watch    # serves it at http://127.0.0.1:8080, with Node 22.15 or later
    stet test
    stet prove

## Using it

It opens on an example with one misread row. **Notebook** has three more, and the one on Ohm's law shows what accuracy does. For your own, press **New experiment**.

1. Add a column of **Readings** for each thing that you read, with its instrument's smallest division, zero error and any accuracy. Add what every row shares, such as a wire's diameter, as **Measured once**.
2. Type the readings, with a space between repeats, or paste them from a spreadsheet.
3. Add a **Formula** such as `(t / 20)^2`, and pick two columns to plot if the lab has a graph.
4. Under **What to find**, write the answer in terms of `slope`, `intercept`, what was measured once, and means such as `mean(f)`.

The page marks the readings that are worth taking again, and gives the rounded result, a ranking of its sources of error and one worked row. **Export** prints a report, or saves a CSV or a file for a lab partner to open. **Method** explains the calculation, and has the settings that courses differ on.

### The mean of a column

Under **What to find**, `mean(f)` is the average of any column f that changes from row to row. It needs no graph, and can be part of a longer formula, as in `56 / mean(t)^2`.

- It's the plain average of exactly the rows that have a value in f and aren't excluded. It's never weighted.
- Its uncertainty is carried from those values, so four readings of ± 0.2 give ± 0.1. What's measured once and an instrument's accuracy are in every row, so they don't average away.
- If the values scatter more than their own readings explain, the excess is added, so that those readings and the excess together come to s/√n. Values that agree too well never shrink the uncertainty, and one row has no scatter.
- The ranking calls the excess "Scatter between rows". A note under the result counts the rows, and the worked row shows the sum.
- With nothing to average, the result waits.
- `mean` of anything but one such symbol is refused, and so is a mean in a column's formula. So is a bare `f` under What to find.
- A column may still be called `mean`, so older experiments give the same answers. The word only averages when a bracket follows it.

### An instrument's accuracy

The forms for Readings and Measured once take the accuracy on an instrument's label, as a percent of the reading, a fixed ± in the column's unit, or both. Blank means 0, and anything else but a number of 0 or more is refused. A given value, such as a 5% resistor, is measured once with a division of 0.

- The percent is one error, which scales all of the instrument's values by the same factor, after the zero error is taken off. The fixed ± is a second, which shifts them all by the same amount. They're independent, and add in quadrature with the rest.
- Each is an uncertainty as typed. Under "Division ÷ √12", each is first divided by √3.
- Each counts once, in however many rows and columns. So neither averages away, and each cancels where the algebra says so, as a shift does in a slope.
- They play no part in the weights, χ², the scatter about the line or between rows, or the marks. Stating one moves no value, line or mark, though a 0 that it makes uncertain has no square root.
- The ranking has one source for both, such as "Accuracy of V", unless they cancel. The worked row has a line for each that counts, and the CSV's uncertainties include them.

The notebook and saved files keep these settings, and older ones open with the same answers. A file is refused if it has a negative accuracy, or columns that share an instrument and differ in its settings.

### One instrument, several columns

**Same instrument as** joins a column to another of either kind, and to all that share with that one. They then have the same two errors of accuracy, so a thermometer's fixed ± drops out of a difference of temperatures.

- Columns that share always have one unit, division, zero error and accuracy. One that joins takes the other's, and changing them in any changes them in all.
- Only the column that's being changed joins or leaves. One that leaves keeps a copy of the settings.
- Deleting or renaming a column leaves the rest sharing. Equal settings alone never make two columns share.
- A cell's uncertainty from its division and repeats stays its own, and each column's repeats are judged apart.

### Two repeats that disagree

A cell with exactly two repeats in use is marked when they differ by more than √2 × the usual scatter × the margin. This needs no graph.

- The usual scatter is the standard deviation pooled over the column's other cells, or one reading's uncertainty from the division if that's larger. Excluded rows, excluded repeats and wild cells don't count.
- The margin is the one that three repeats get: Student's t at 99% for the degrees of freedom of those other cells, or 3 if they have more than ten.
- A pair isn't judged if no other cell of its column has repeats in use, if it's measured once, or if its row is excluded.

The page can't know which of the two is wrong, so it names both, and offers to exclude either.

### Wild cells

Two slips in one column could each widen the scatter that the other is judged by. So a wild cell adds neither scatter nor degrees of freedom when another cell is judged, whether that's a pair or has more repeats.

- Take the column's cells that have two or more repeats in use, in rows that aren't excluded. Their typical scatter is the median of their standard deviations, or one reading's uncertainty from the division if that's larger. With an even count, the median is the mean of the middle two.
- A cell is wild if its standard deviation is more than five times that. If the typical scatter is 0, none is.
- A wild cell is judged like any other, so it isn't always marked. Its readings count in its value and in the fit until you exclude them.

## The rules that it keeps

The proofs are about the code in site/src/rules, for calls that return. That the page shows what that code gives is only tested, and so is reading a formula's text.

| Rule | Proved | Only tested |
|-|-|-|
| Rounding affects only what's displayed | A reading, a division, a zero error, an accuracy and a number in a formula are read with all their figures. A cell's mean and uncertainty, a formula's value, the slope, a column's mean and the answer are what plain float arithmetic gives, to the last bit, apart from the cancelling under Limits. The analysis never calls the functions that round for display. | That nothing is rounded in the line's weights, derivatives and scatter, the scatter between rows, the marks, the sizes in the ranking, the comparison with an accepted value or the CSV. Changing the number of figures changes nothing that's worked out. |
| A result ends at the same decimal place as its uncertainty | Both are rounded to the nearest at one place, on either side of the point, so 3437 ± 230 is written 3400 ± 200. It's the finest place at which the uncertainty has no more figures than you chose. Any finite value with a finite uncertainty above 0 is written that way. | The digits of the power of ten that the two may share. Numbers that are shown without an uncertainty. |
| A reading used twice is one measurement | Each cell of readings is one measurement, and a constant is the same one in every row, unless it's a count with no uncertainty, which is an exact number. A formula, a chain of columns, the slope, the intercept, a column's mean and the answer each keep one term for it, in which its uses are added with their signs, and the uncertainty counts each term once. Short of overflow, f − f depends on no measurement and f + f twice as strongly as f, for any formula f. Giving part of a formula its own column changes nothing. No two columns share an id or a symbol. | That the derivatives are the right ones, against nudged readings. That a sound formula gets a value and not an error. The scatter about the line, and between rows. |
| Each of an instrument's two errors counts once | Every cell that an instrument reads, in any row or column, depends on the same two errors: the percent in proportion to its value after the zero error, and the fixed ± one for one. Each is as typed, or divided by √3 under that rule. A formula, the slope, the intercept, a column's mean and the answer keep one term for each, as they do for a reading. | That the sizes are right, against a model that scales and shifts all of an instrument's values. What's small enough to count as canceled in the line. That the ranking puts the two together. |
| Stating an accuracy moves no value, line or mark | A cell's value is what its readings and zero error give, whatever the accuracy. What counts as a value's own variance leaves accuracy out. | That the weights, the formulas' values, the line, χ², the scatter about the line and the marks are then the same to the last bit. That a 0 keeps its square root while it's still exact. |
| Columns that share an instrument never have different settings | They have the same unit, division, zero error and accuracy after any edit, and that's checked whenever a file or the notebook is read. A column that's saved shares with the one that was chosen, or else with none, and no other column changes instrument. Another column's settings only change if it shared with that one before, and still does. Deleting a column changes no other. | That the settings which they end up with are those that were typed, and that one which leaves keeps them, against a plain model. |
| Suspect readings stay in until they're excluded | A cell's mean has every repeat that isn't excluded. The line is the least squares of exactly the rows that have both values and aren't excluded, weighted equally or by each point's variance. Short of overflow, there is a line whenever two of them differ in x (see below). Excluding a row or a repeat, or putting it back, changes that one and no other. Deleting a row leaves the rest in order, each with its own exclusion. Undo aside, no other edit changes which rows are excluded. | That a point's variance comes from its own readings alone. That the line's uncertainty doesn't overflow. Which readings are marked. That a double click does what one click does. |
| A mean is of exactly the rows that have a value and aren't excluded | Each mean in the answer is the plain average of just those rows, and depends on each one's measurements by 1/n, however well they agree. It depends on no other measurement, apart from the excess scatter. The function that averages gives none just if there's no such row. In the answer, a symbol stands for its mean throughout or not at all. A column with a mean in its formula has no value. | The size of the excess, against a plain model. Which formulas are refused, and the messages. That the result waits only if there's nothing to average, or it overflows. The note and the sum that are shown. |
| Older experiments give the same answers | An answer with no mean in its formula is worked out from the line and what's measured once, and nothing else. | That older formulas are read as they were, even with a column that's called `mean`. The examples' figures. |
| Whether a pair is marked doesn't depend on which was typed first | The function that judges a pair gives a cell of just two readings the same verdict in either order. When it marks a cell, the two readings that it names are the only ones in use there. | The same with excluded repeats in the cell. The limit itself, which other cells set it and which are wild, against a model in whole numbers. |
| Which cells' repeats are marked doesn't depend on the order of the rows | The scatter that a column's cells are judged by, with the wild ones left out, is the same to the last bit in any order of those cells. | That each cell is then judged by that and its own repeats alone. |

The proof that there's a line covers up to 10,000 rows of values no larger than 10¹², where two x values differ by at least 10⁻¹², and by at least a part in 10¹². Through the origin, one x has to be at least 10⁻¹² from 0. Beyond that it's only tested, with misreadings from 10⁻⁶⁴ to 10⁶³.

It's also proved that:

- What's typed in a cell is kept, and changes no other cell.
- A cell with a no-break, narrow no-break or thin space between two digits has no value. Its message is only tested.
- A line is never weighted unless you ask. If you do, it's weighted however many rows it has, unless weighting them gave no line, as when a point has no uncertainty of its own. The slope that the weights are worked out at is only tested.
- Adding a column changes no other column, and no reading.
- A pasted block replaces every cell that it covers, even with a blank or with text that can't be read, and changes no other reading. Only ordinary white space at a cell's ends is dropped. Telling a block from one cell, and splitting it into cells, are only tested.
- A refused paste or column changes nothing, and a paste is only refused if it's too wide.
- The ranking is in order of its shares and lists a source once. It only leaves out one whose share rounds to no billionths. The shares themselves are only tested.

The compiler checks that the functions that exclude, put back or delete a row or a repeat are only reached from the views that have those controls. The drawing and the worked row are only tested, against figures that were worked out by hand or by a separate script.

## What it decides for you

The brief leaves these open.

- One reading is uncertain by half a division, unless you choose otherwise. That's added in quadrature to the standard error of a cell's repeats. The zero error is subtracted, and is taken as exact.
- While a column is joining an instrument, its form shows the settings that it will take, and they can't be typed in. So joining never changes another column. Once it has joined, they can be changed from any of the columns.
- A heading says "counted" for a division of 0, unless there's an accuracy.
- The graph's error bars and band include accuracy, as they do what's measured once. The residuals' bars don't.
- Each row's readings are independent of the other rows', apart from their instrument's accuracy. What's measured once is shared, so it doesn't average away.
- An uncertainty has one figure, or two if the first is 1, unless you choose otherwise. A half rounds away from zero. So does a number that's a half to seven more places, since it only differs by a float's noise.
- The line is weighted by the uncertainty in both x and y, unless you turn that off. Scatter beyond what the instruments explain is added as a source of error, but points that line up too well never shrink the uncertainty.
- Each column's excess scatter is independent of another's and of the line's, and the ranking adds those of all the means together. Each mean goes by its own column's rows, so two in one formula may be over different rows.
- A row that's blank or unreadable in a plotted column isn't in the fit. The note under the graph counts the rows that are.
- A result agrees with an accepted value if it's within twice its uncertainty, and disagrees beyond three times.
- A gap that's exactly at a limit is within it, for an accepted value and for a mark.
- One cell is pasted as if it were typed. Two or more are a block, whose blank cells empty those that they cover.
- A decimal comma is refused, since `20,21` could be one reading or two.
- So is a no-break, narrow no-break or thin space directly between two digits, which is how spreadsheets set off thousands. A cell that's refused keeps its text and has no value.

## Limits

- Uncertainty is carried to first order, which is poor where it's a large part of the value.
- A value at a turning point is worked out to first order too, as courses teach. So the cosine of 0° ± 0.5° is shown as an exact 1, and such a point can turn the line's weighting off. The square root of a measured 0 is refused, which leaves its row out of the fit.
- An accuracy also costs a cell its value wherever any other uncertainty would: if it makes the 1 in `asin` or `acos` uncertain, or the power of a negative number, or is so large that it overflows. Overflow can cost the line too.
- The line's weights are worked out six times, and may not settle when the points are far from a line. The page doesn't say when they haven't.
- Slips in one column may still hide each other when half of its cells with repeats, or more, have one. So may slips that are too small to make their cells wild, and those among counts whose typical scatter is 0.
- Columns that rise and fall together have their scatter counted separately, so `mean(V) / mean(I)` is far less sure than the mean of a column `V / I`. Combine them in a column first.
- No row is marked for being far from a mean. Marks come only from the line and from repeats.
- With an ordinary space, `1 250` is two repeats.
- Units are only labels, and aren't converted. Angles are in radians, and the page warns if you take the sine of a column in degrees. It doesn't follow an angle through a column that has no unit.
- Two numbers that agree to 13 figures are taken to cancel exactly, since what's left is a float's noise. Likewise a mean, a sine, a cosine, a tangent or a logarithm is 0 if it's that close to it, so the sine of 180° is 0, and 90° has no tangent. An accuracy is taken to cancel in the slope or the intercept if it has under a billionth of the effect that it could have had there.
- There may be no line if a plotted value is so large or small that its square overflows or vanishes, beyond about 10¹⁵⁰ or 10⁻¹⁵⁰. The page says so. There may be no mean of values that large either, and values that small show no scatter.
- It's meant for a lab's tens of rows. With a thousand, each entry takes about a second.
- About ten columns fit across a printed A4 page, or fewer if they have many repeats. The browser has to shrink a wider table, or cuts it off.
- Tabs share the open experiment. Turning to another in one tab turns every tab, and any change in one closes a half-filled form in the others.
- Undo lasts until the page is reloaded, or another tab changes the notebook.

## The code

- site/src/rules has the calculation, with no vars or views. Start at analysis.stet and quantity.stet.
- There, calculus.stet and worked_out.stet say what a formula and a worksheet mean, for the claims, and proofs/ has lemmas. None of those runs. model.tests compares whole experiments with a plain model.
- site/src/bench.stet has the page's state, and site/src/views has its views.

It uses Stet's look, data table, undo, dialogs, menus, toasts, tooltips, shortcuts, icons and file button. These parts might have fitted, and were left:

- The data table's `grid` has no place for a heading of one's own, and refuses a paste that runs past the last row. So the cells are plain fields in a `data_table.Table`, and only its clipboard reader is used.
- `CodeField` edits many lines, where a formula is one line and Enter should save it.
- `zoomable` would enlarge the graph without redrawing its axes, and the residuals already show the small differences.
- `panes` fill a parent of fixed size, where this page scrolls and prints as one report.
- `sortable` isn't needed, since the order of rows and columns changes no result.
