# Lab Observation Table

This page is a student's table of readings for an engineering lab. It carries each instrument's uncertainty through calculated columns, fits a line or takes a mean, and marks the readings that are worth taking again while the apparatus is still set up. It gives a properly rounded result, a ranking of the sources of error and one fully worked row.

It has no server, and keeps its notebook in the browser. It's written in Stet, whose pages are experimental, and has only been tried in Chromium.

## A first lab

With Stet and Node 22.15 or later, run `stet run --watch` in this folder, and open http://127.0.0.1:8080. The page opens on a finished example with one misread row. These steps find the stiffness of a spring, from how far five masses stretch it.

1. Press **New experiment**.
2. Press **Readings**. Give the symbol `m`, the unit `kg` and the smallest division `0.001`, and press **Add**.
3. Do the same for the extension, with the symbol `x`, the unit `mm` and the smallest division `1`.
4. Click the first cell under m, and type these readings along each row, with Enter after each cell. Each extension was read twice, so it has a space between its repeats.

   | m | x |
   |-|-|
   | 0.100 | 39 40 |
   | 0.200 | 79 78 |
   | 0.300 | 118 118 |
   | 0.400 | 156 157 |
   | 0.500 | 197 196 |

5. Press **Formula**. Give the symbol `F`, the unit `N` and the formula `9.81 * m`, and press **Add**.
6. Under **Graph**, choose `F` against `x`.
7. Press **What to find**. Give the symbol `k`, the unit `N/m` and the formula `1000 * slope`, since x is in millimeters, and press **Save**.

The result is **k = 25.02 ± 0.15 N/m**. Under it the page says "x limits the answer." and ranks the sources of error, with x at 93% and m at 7%. The worked row, further down, shows every step.

For your own lab, add what every row shares, such as a wire's diameter, as **Measured once**. **Method** explains the calculation, and has the settings that courses differ on. **Export** prints a report, or saves a CSV or a file for a lab partner to open. **Notebook** has three more examples, and the one on Ohm's law shows what an instrument's accuracy does.

## The rules

### Typing and pasting

- What you type or paste goes in its own cell, and harms no other.
- One cell is pasted as if it were typed. Two or more are a block, and so is one that has a line break inside it. A block's blank cells empty those that they cover.
- A cell shows the same readings that it counts. A line break inside it is shown and read as a space, even in a cell that's already saved. So `751,` and `748` on two lines are two repeats, as `751, 748` is.
- A decimal comma is refused, since `20,21` could be one reading or two. So is a no-break, narrow no-break or thin space directly between two digits, which is how spreadsheets set off thousands. A cell that's refused keeps its text and has no value.

### A cell's value and uncertainty

- A repeat is in use until you exclude it. A cell's value is the mean of its repeats in use, less the zero error, which is taken as exact.
- One reading is uncertain by half a division, unless you choose otherwise. That's added in quadrature to the standard error of the cell's repeats.
- A heading says "counted" for a division of 0, unless there's an accuracy.
- Each row's readings are independent of the other rows', apart from their instrument's accuracy.
- What's measured once is the same measurement in every row, so it doesn't average away in a line or a mean.

### A column's scatter

A column's pooled scatter is the standard deviation pooled over its cells that have two or more repeats in use. It leaves out excluded rows and wild cells. Repeats are judged by it, and a lone reading borrows it.

Two slips in one column could each widen the scatter that the other is judged by. So a wild cell adds neither scatter nor degrees of freedom.

- Take the column's cells that have two or more repeats in use, in rows that aren't excluded. Their typical scatter is the median of their standard deviations, or one reading's uncertainty from the division if that's larger. With an even count, the median is the mean of the middle two.
- A cell is wild if its standard deviation is more than five times that. If the typical scatter is 0, none is.

### Borrowing

One reading can't show its own scatter. So a row's cell with exactly one reading in use borrows its column's pooled scatter, which adds in quadrature to the uncertainty from the division.

- It only borrows if three or more of the column's cells have two or more repeats in use, in rows that aren't excluded. Wild cells count toward the three.
- A cell in an excluded row still borrows, but what's measured once never does.
- The borrowed scatter is that cell's own, independent of other cells'. It counts wherever the scatter of repeats does, including the weights, the marks on rows, the ranking and the CSV. The worked row says where it came from.
- Borrowing changes no cell's value, short of overflow, and no uncertainty of a cell that has two or more repeats in use. It plays no part in which repeats are marked.

### An instrument's accuracy

The forms for Readings and Measured once take the accuracy on an instrument's label, as a percent of the reading, a fixed ± in the column's unit, or both. Blank means 0, and anything else but a number of 0 or more is refused. A given value, such as a 5% resistor, is measured once with a division of 0.

- The percent is one error, which scales all of the instrument's values by the same factor, after the zero error is taken off. The fixed ± is a second, which shifts them all by the same amount. They're independent, and add in quadrature with the rest.
- Each is an uncertainty as typed. Under "Division ÷ √12", each is first divided by √3.
- Each counts once, in however many rows and columns. So neither averages away, and each cancels where the algebra says so, as a shift does in a slope.
- They play no part in the weights, χ², the scatter about the line or between rows, or the marks. Stating one moves no value, line or mark, apart from the few values that it can cost, which are under Limits.
- The ranking has one source for both, such as "Accuracy of V", unless they cancel. The worked row has a line for each that counts, and the CSV's uncertainties include them.

### Columns that share an instrument

**Same instrument as** joins a column to another of either kind, and to all that share with that one. They then have the same two errors of accuracy, so a thermometer's fixed ± drops out of a difference of temperatures.

- Columns that share always have one unit, division, zero error and accuracy. Changing those in any of them changes them in all.
- A column that joins takes the other's settings. Its form shows them, and they can't be typed in until it has joined, so joining never changes another column.
- Only the column that's being changed joins or leaves. One that leaves keeps a copy of the settings.
- Deleting or renaming a column leaves the rest sharing. Equal settings alone never make two columns share.
- A cell's uncertainty from its division and repeats stays its own, and each column's repeats are judged apart.

### Formulas

- A reading that's used twice is one measurement, by however many formulas, points and means it reaches the result. No two columns have the same symbol.
- The formula under **What to find** can use `slope`, `intercept`, what's measured once, and means such as `mean(f)`. A bare `f` that changes from row to row is refused there.
- Angles are in radians. The page warns if you take the sine of a column in degrees, but works it out as written. The warning stays in the column's heading or under the result, on screen and on paper, for as long as it applies.

### The line

- The line is the least squares fit to the rows that have a value in both plotted columns and aren't excluded. The note under the graph counts them.
- It's weighted by the uncertainty in both x and y, unless you turn that off, or a point has no uncertainty of its own.
- Scatter beyond what the instruments explain is added as a source of error. Points that line up too well never shrink the uncertainty.
- The graph's error bars and band include accuracy and what's measured once. The residuals' bars don't.

### Means

Under What to find, `mean(f)` is the average of any column f that changes from row to row. It needs no graph, and can be part of a longer formula, as in `56 / mean(t)^2`.

- It's the plain average of exactly the rows that have a value in f and aren't excluded, so two means in one formula may be over different rows. It's never weighted. A note under the result counts the rows, and with nothing to average, the result waits.
- Its uncertainty is carried from those values, so four readings of ± 0.2 give ± 0.1.
- `mean` of anything but one such symbol is refused, and so is a mean in a column's formula. A column may be called `mean`, since the word only averages when a bracket follows it.

If the values scatter more than their own readings explain, the excess is added, and the ranking calls it "Scatter between rows". It counts once, for the whole formula. So with r = `d / 2`, `mean(d) / mean(r)` is exactly 2.

- In each row, each averaged value's departure from its mean is multiplied by the result's derivative by that mean, and divided by √(n(n − 1)) for that mean's n rows. These are added with their signs, and the squares of the rows' sums add up to the variance that's seen.
- Only what the averaged readings don't explain is added, so values that agree too well never shrink the uncertainty. If a mean by itself has an excess, that and its readings together come to s/√n.
- A mean of one row has no scatter, so its reading explains none of another mean's.
- The worked row shows each mean's sum, and the mean as it would be by itself. If there are several, the result's step then has the derivatives, the chosen row's sum, and what all the rows come to.

### Marks

The page marks a row that's far from the line through the others, and a repeat that's far from the rest of its cell. Method gives the limits for a row, and for one of three or more repeats.

- Suspect readings stay in their cell's value and in the fit until you exclude them.
- A cell with exactly two repeats in use is marked when they differ by more than √2 × the usual scatter × the margin. This needs no graph. The page can't know which of the two is wrong, so it names both, and offers to exclude either.
- The usual scatter is the pooled scatter of the column's other cells, or one reading's uncertainty from the division if that's larger.
- The margin is the one that three repeats get, which is Student's t at 99% for the degrees of freedom of those other cells, or 3 if they have more than ten.
- A pair isn't judged if no other cell of its column has repeats in use, if it's measured once, or if its row is excluded.
- A wild cell is judged like any other, so it isn't always marked.
- A gap that's exactly at a limit isn't marked.
- Which repeats are marked doesn't depend on the order of a pair, or of the rows.

### The result

- Rounding affects only what's displayed, and a result ends at the same decimal place as its uncertainty.
- An uncertainty has one figure, or two if the first is 1, unless you choose otherwise. A half rounds away from zero. So does a number that's a half to seven more places, since it only differs by a float's noise.
- The ranking has the largest source of error first.
- A result agrees with an accepted value if it's at most twice its uncertainty away, and disagrees if it's more than three times.

### Saving and printing

- The notebook and saved files keep each instrument's settings, and which columns share one. Older notebooks and files still open.
- A file is refused if it has a negative accuracy, or columns that share an instrument and differ in its settings.
- On paper, every page of the table has its headings, every row is whole, and every repeat is printed.

## What's proved and what's only tested

`stet prove` checks the proofs. `stet test --scripts` runs the tests, and a script that prints tables to PDF in Chromium.

The proofs are about the calculation, in site/src/rules, whenever it finishes. These things are only tested, for every rule:

- The page passes on what you type, shows what was worked out, saves it and can undo it.
- A formula's text is read correctly, and the right formulas are refused.
- A sound formula gets a value and not an error, in a cell or as the result. The proofs say what the value is when there is one.

### Typing and pasting

**Proved.** What's typed in a cell stays there as typed, and changes no other cell. A pasted block replaces every cell that it covers, even with a blank or with text that can't be read, and changes no other reading. Only ordinary white space at a cell's ends is dropped. A block is only refused if it's too wide, and a refused block or column changes nothing. Adding a column changes no other column, and no reading. A cell with a no-break, narrow no-break or thin space between two digits has no value. The text that a cell's readings are taken from has no line break, and is just what was entered if that had none.

**Only tested.** A block is told from one cell, and split into the right cells. Deleting a column leaves the other columns' readings. A cell's field and its form show the text that's read, a line break becomes a space, and typing what's shown changes nothing.

### Borrowing

**Proved.** A cell of readings has the same mean whatever its column lends, and with two or more repeats in use, the same uncertainty. With one, its scatter is just what the column lends, and is its own. What's measured once never borrows.

**Only tested.** When a column lends, and how much, is compared with a plain model. A formula's cell keeps its value. Honest labs with lone readings seldom disagree with the truth.

### Accuracy

**Proved.** Every cell that an instrument reads, in any row or column, has the same percent error and the same fixed ±. Each is as typed, or divided by √3 under that rule, and counts once in a formula, the line, a mean and the result. A cell of readings has the same value whatever the accuracy. The function that gives a value's own uncertainty, for the weights and the marks, leaves accuracy out.

**Only tested.** The effect on the result is compared with a model that scales and shifts all of an instrument's values. Only a tiny effect counts as canceled in the line. The ranking puts the two errors together. Stating an accuracy leaves the formulas' values, the weights, the line, χ², the scatter and the marks the same.

### Sharing an instrument

**Proved.** Columns that share have the same unit, division, zero error and accuracy after any edit, and that's checked whenever a file or the notebook is read. Saving a column makes it share with the one that you chose, or with none, and moves no other column. It only changes the settings of columns that shared with it before, and still do. Deleting a column changes no other's settings.

**Only tested.** The settings are those that you typed, and a column that leaves keeps them.

### A reading that's used twice

**Proved.** A cell's uncertainty from its division and repeats counts once, by however many formulas, points and means it reaches the result. Its effects are added with their signs, so short of overflow, f − f has no uncertainty and f + f has twice f's. What's measured once is the same measurement in every row. Giving part of a column's formula a column of its own changes nothing. No two columns have the same symbol.

**Only tested.** The derivatives are the right ones.

### The line

**Proved.** The line is the least squares fit to exactly the rows that have both values and aren't excluded. With weighting off, every point counts the same. With it on, each counts by its uncertainty, however many rows there are. The exception is when those weights give no line, as when a point has no uncertainty of its own, and then every point counts the same.

**Proved for ordinary numbers.** There's a line whenever two of those rows differ in x, unless its uncertainty overflows. That covers up to 10,000 rows of values up to 10¹², where the two x values differ by at least 10⁻¹², and by at least a part in 10¹². Through the origin, one x has to be at least 10⁻¹² from 0.

**Only tested.** There's a line beyond those limits, with misreadings from 10⁻⁶⁴ to 10⁶³, and its uncertainty doesn't overflow. A point's weight comes from its own readings alone, with any scatter that they borrow, and the uncertainty in x is scaled by the right slope. The scatter about the line is the right size.

### Means

**Proved.** Each mean in the result is the plain average of exactly the rows that have a value and aren't excluded. Their uncertainties are carried into it however well they agree, and nothing else is, apart from the excess scatter. No mean has a scatter of its own in the result, which has at most one source for the scatter between rows. A result with no mean in its formula comes from the line and what's measured once, and nothing else. A result never uses both `f` and `mean(f)`, and a column with a mean in its formula has no value.

**Only tested.** The scatter between rows is the right size, and comes from just those rows. So it's only tested that a sum of means is as sure as the mean of the sums, and that means of the same readings cancel. The result waits for a mean only if there's nothing to average, or the values are too large.

### Marks and exclusions

**Proved.** A cell's mean has every repeat that isn't excluded. Excluding a row or a repeat, or putting it back, changes that one alone. Deleting a row leaves the rest as they were. Apart from Undo, no other edit changes which rows are excluded. The compiler also checks that only the views with those controls can call the functions that exclude, put back or delete.

Judged by the same scatter, a cell of just two readings is marked in both orders or in neither. A marked pair names the only two readings in use in its cell. The scatter that a column's cells are judged by is exactly the same in any order of the rows.

**Only tested.** The right readings are marked, which takes in the limit for a mark, which cells set it and which are wild. Nothing else affects whether a cell is marked. A pair's order doesn't matter when its cell also has excluded repeats. A double click on Exclude, Put back or a row's Delete acts once.

### Rounding

**Proved.** Readings, an instrument's settings and the numbers in a formula are read with all their figures. Nothing is rounded in a cell's value and uncertainty, a formula's value, the slope, a mean or the result, apart from the canceling under Limits. The calculation never calls the functions that round for display.

Any finite value with a finite uncertainty above 0 is written to the same decimal place as that uncertainty. Both are rounded to the nearest, at the finest place where the uncertainty has no more figures than you chose. So 3437 ± 230 is written 3400 ± 200.

**Only tested.** Nothing is rounded in the scatter that's borrowed, the line's weights and derivatives, the scatter about the line or between rows, the marks, the ranking, the comparison with an accepted value or the CSV. Choosing more or fewer figures changes nothing that's worked out. A power of ten is written correctly, and so is a number that has no uncertainty.

### The ranking

**Proved.** It's in order of the shares, lists each source once, and only leaves out one with under a billionth of the total.

**Only tested.** The shares themselves are right.

### The rest

The drawing, the worked row and the warning about degrees are only tested, against figures that were worked out by hand or by a separate script. So are the examples' answers, and those of an older notebook or file, even one with a column that's called `mean`. Printing is only tested too, by test/printing.mjs, which reads PDFs back.

## Limits

Those that a student is likeliest to meet come first.

### Units, angles and typing

- Units are only labels, and aren't converted.
- The warning about degrees doesn't follow an angle through a column that has no unit. There's none for `sin(θ * 180 / pi)`, which is the conversion upside down, while the sound `sin(θ * 3.1416 / 180)` gets one.
- An angle that's worked out, as by `atan`, is in radians even if its column's unit is °, and there's no warning.
- With an ordinary space, `1 250` is two repeats.
- A pasted column whose lines end in a bare carriage return lands in one cell, as repeats.

### An uncertainty that misleads

- Weighting is too sure of itself with two or three repeats, since a cell whose repeats happen to agree takes too much of the weight. Of 500 honest simulated pendulum labs with two timings a row, 44 said "Disagrees", against 6 without weighting. With three timings it was 24 and 4.
- With fewer than three cells that have repeats, a lone reading borrows nothing. It can then take most of the line's weight, make the result too sure and get good rows marked.
- Uncertainty is carried to first order, which is poor where it's a large part of the value.
- The advice for a mean can be meant for a line. It may say to add rows over a wider range, which would spoil the mean.
- The scatter about the line and the scatter between rows are separate sources, even where they come from the same readings. So a formula with both a mean and `slope` or `intercept` can be less sure than it should be, or too sure.
- The line's weights are worked out six times, and may not settle when the points are far from a line. The page doesn't say when they haven't.

### Slips that aren't marked

- No row is marked for being far from a mean. Marks come only from the line and from repeats.
- A gross slip among three repeats that are measured once may not be marked, as in `0.48 0.47 0.98`. It takes a fourth repeat.
- Two misread rows can hide each other in a short table. Of six rows, neither may be marked, and it can take eight to mark both.
- Two slips in one cell can hide each other too, as in `36.94 370.6 37.06 369.9 37.01`.
- Slips in one column may hide each other when half of its cells with repeats, or more, have one. So may slips that are too small to make their cells wild, and those among counts whose typical scatter is 0.

### The browser and the printer

- Undo lasts until the page is reloaded, or another tab changes the notebook.
- Tabs share the open experiment. Turning to another in one tab turns every tab, and any change in one closes a half-filled form in the others.
- About ten columns fit across a printed A4 page. The browser has to shrink a wider table, or cuts it off. It doesn't repeat headings that take over a quarter of the page, as an 80-character formula can in a narrow column, and it has to split a row that's taller than a page.
- The page is meant for a lab's tens of rows. With a thousand, each entry can take a second.

### Where a formula is flat or has no slope

- A value at a turning point is worked out to first order, as courses teach. So the cosine of 0° ± 0.5° is shown as an exact 1, and such a point can turn the line's weighting off.
- The square root of a measured 0 is refused, which leaves its row out of the fit.
- The square root of a lone count of 0 is an exact 0, which is too sure, and can turn the weighting off too. Borrowed scatter isn't carried through any step where a formula has no slope, so the cell is as sure as it was without it.
- An accuracy costs a cell its value wherever any other uncertainty would. That's if it makes uncertain the 0 in a square root, the 1 in `asin` or `acos`, or the power of a negative number, or if it's so large that it overflows. Overflow can cost the line too.

### Extreme numbers

- Two numbers that agree to 13 figures are taken to cancel exactly, since what's left is a float's noise. Likewise a mean, a sine, a cosine, a tangent or a logarithm is 0 if it's that close to it, so the sine of 180° is 0, and 90° has no tangent.
- An accuracy is taken to cancel in the slope or the intercept if it has under a billionth of the effect that it could have had there.
- There may be no line if a plotted value is so large or small that its square overflows or vanishes, beyond about 10¹⁵⁰ or 10⁻¹⁵⁰. The page says so. There may be no mean of values that large either, and values that small show no scatter.

## The code

site/src/app.stet lays out the page, bench.stet beside it has the page's state, and site/src/views has the views. site/src/rules has the calculation, with no vars or views. Start there with analysis.stet, which puts the steps together, and quantity.stet, whose numbers remember the measurements that they came from.

| The job | Its files in site/src/rules |
|-|-|
| Keeping what the student entered | experiment, notebook, examples, and exchange for files |
| Changing it | column_form, pasting, and repeats for excluding one |
| Measuring a cell | readings, pooling for its column's scatter, and borrowing |
| Working out formulas | formula to parse, evaluate, worksheet for every cell, and degrees for the warning |
| Fitting the line | plotting for the points, fit, and line for plain least squares |
| Marking rows and repeats | suspects |
| Finding the result | goal to check its formula, answer, average, row_scatter, and budget for the ranking |
| Showing it | rounding, wording, verdict, working for the worked row, and chart and axis for the graph |
| Telling a float's noise from a value | noise |
| Saying what the claims mean, in code that never runs | calculus, worked_out, and the lemmas in proofs/ |

The spec functions and the tests' plain models repeat the code on purpose, with constants of their own. Keep them apart from what they check, or one slip would change both.

- The tests are in the .tests files beside the code. Those of the rules share rules/helpers.tests, and those of the page share page_helpers.tests.
- In rules/, model.tests and several_means.tests compare whole experiments with plain models. repeats_model.tests has the model that marking.tests and borrowing.tests use.
- first_lab.tests follows "A first lab" from this file's own text, so run it when you reword that section.
- test/printing.mjs prints the built page in Chromium, since a page test can't see where pages break.
- At the project's top, Stet writes proofs/found for proofs that took a long search, and saved/ for the layouts of what's been saved.

The page uses Stet's look, data table, undo, dialogs, menus, toasts, tooltips, shortcuts, icons and file button. These parts might have fitted, and were left:

- The data table's `grid` has no place for a heading of one's own, and refuses a paste that runs past the last row. So the cells are plain fields in a `data_table.Table`, and only its clipboard reader is used.
- `CodeField` edits many lines, where a formula is one line and Enter should save it.
- `zoomable` would enlarge the graph without redrawing its axes, and the residuals already show the small differences.
- `panes` fill a parent of fixed size, where this page scrolls and prints as one report.
- `sortable` isn't needed, since the order of rows and columns changes no result.
