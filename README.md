# Lab Observation Table

This page is a student's table of readings for an engineering lab. It carries each instrument's uncertainty through calculated columns, fits a line or takes a mean, and marks the readings that are worth taking again while the apparatus is still set up. It gives a properly rounded result, a ranking of the sources of error and one fully worked row.

It has no server, and keeps its notebook in the browser. It's written in Stet, whose pages are experimental, and has only been tried in Chromium.

## A first lab

With Stet and Node 22.15 or later, run `stet run --watch` in this folder, and open http://127.0.0.1:8080. The page opens on a finished example with one misread row. These steps find the stiffness of a spring, from how far five masses stretch it.

1. Press **New experiment**.
2. Press **Readings**. Give the symbol `m`, the unit `kg` and the smallest division `0.001`, and press **Add**.
3. Do the same for the extension, with the symbol `x`, the unit `mm` and the smallest division `1`.
4. Click the first cell under m, and type these readings along each row, with Enter after each cell. Each extension was read twice, so it has a space between its repeats.

   | m | x |
   |-|-|
   | 0.100 | 39 40 |
   | 0.200 | 79 78 |
   | 0.300 | 118 118 |
   | 0.400 | 156 157 |
   | 0.500 | 197 196 |

5. Press **Formula**. Give the symbol `F`, the unit `N` and the formula `9.81 * m`, and press **Add**.
6. Under **Graph**, choose `F` against `x`.
7. Press **What to find**. Give the symbol `k`, the unit `N/m` and the formula `1000 * slope`, since x is in millimeters, and press **Save**.

The result is **k = 25.02 ± 0.15 N/m**. Under it the page says "x limits the answer." and ranks the sources of error, with x at 93% and m at 7%. The worked row, further down, shows every step.

For your own lab, add what every row shares, such as a wire's diameter, as **Measured once**. **Method** explains the calculation, and has the settings that courses differ on. **Export** prints a report, or saves a CSV or a file for a lab partner to open. **Notebook** has three more examples, and the one on Ohm's law shows what an instrument's accuracy does.

## The rules

On paper, every page of the table has its headings, every row is whole, and every repeat is printed.

### The mean of a column

Under **What to find**, `mean(f)` is the average of any column f that changes from row to row. It needs no graph, and can be part of a longer formula, as in `56 / mean(t)^2`.

- It's the plain average of exactly the rows that have a value in f and aren't excluded. It's never weighted.
- Its uncertainty is carried from those values, so four readings of ± 0.2 give ± 0.1. What's measured once and an instrument's accuracy are in every row, so they don't average away.
- If the values scatter more than their own readings explain, the excess is added, so that those readings and the excess together come to s/√n. Values that agree too well never shrink the uncertainty, and one row has no scatter.
- The ranking calls the excess "Scatter between rows". A note under the result counts the rows, and the worked row shows the sum.
- With nothing to average, the result waits.
- `mean` of anything but one such symbol is refused, and so is a mean in a column's formula. So is a bare `f` under What to find.
- A column may still be called `mean`, so older experiments give the same answers. The word only averages when a bracket follows it.

### Several means

The scatter between rows counts once, for the whole formula. So with r = `d / 2`, `mean(d) / mean(r)` is exactly 2.

- In each row, each averaged value's departure from its mean is multiplied by the result's derivative by that mean, and divided by √(n(n − 1)) for that mean's n rows. These are added with their signs.
- The squares of those sums add up to the variance that's seen. Only what the averaged readings don't explain is added, and it's never negative. For one mean, that's the excess above.
- A mean of one row has no scatter, so its reading explains none of another mean's.
- The worked row shows each mean as it would be by itself. The result's step then has the derivatives, the chosen row's sum, and what all the rows come to.

### An instrument's accuracy

The forms for Readings and Measured once take the accuracy on an instrument's label, as a percent of the reading, a fixed ± in the column's unit, or both. Blank means 0, and anything else but a number of 0 or more is refused. A given value, such as a 5% resistor, is measured once with a division of 0.

- The percent is one error, which scales all of the instrument's values by the same factor, after the zero error is taken off. The fixed ± is a second, which shifts them all by the same amount. They're independent, and add in quadrature with the rest.
- Each is an uncertainty as typed. Under "Division ÷ √12", each is first divided by √3.
- Each counts once, in however many rows and columns. So neither averages away, and each cancels where the algebra says so, as a shift does in a slope.
- They play no part in the weights, χ², the scatter about the line or between rows, or the marks. Stating one moves no value, line or mark, though a 0 that it makes uncertain has no square root.
- The ranking has one source for both, such as "Accuracy of V", unless they cancel. The worked row has a line for each that counts, and the CSV's uncertainties include them.

The notebook and saved files keep these settings, and older ones open with the same answers. A file is refused if it has a negative accuracy, or columns that share an instrument and differ in its settings.

### One instrument, several columns

**Same instrument as** joins a column to another of either kind, and to all that share with that one. They then have the same two errors of accuracy, so a thermometer's fixed ± drops out of a difference of temperatures.

- Columns that share always have one unit, division, zero error and accuracy. One that joins takes the other's, and changing them in any changes them in all.
- Only the column that's being changed joins or leaves. One that leaves keeps a copy of the settings.
- Deleting or renaming a column leaves the rest sharing. Equal settings alone never make two columns share.
- A cell's uncertainty from its division and repeats stays its own, and each column's repeats are judged apart.

### Two repeats that disagree

A cell with exactly two repeats in use is marked when they differ by more than √2 × the usual scatter × the margin. This needs no graph.

- The usual scatter is the standard deviation pooled over the column's other cells, or one reading's uncertainty from the division if that's larger. Excluded rows, excluded repeats and wild cells don't count.
- The margin is the one that three repeats get: Student's t at 99% for the degrees of freedom of those other cells, or 3 if they have more than ten.
- A pair isn't judged if no other cell of its column has repeats in use, if it's measured once, or if its row is excluded.

The page can't know which of the two is wrong, so it names both, and offers to exclude either.

### Wild cells

Two slips in one column could each widen the scatter that the other is judged by. So a wild cell adds neither scatter nor degrees of freedom when another cell is judged, whether that's a pair or has more repeats.

- Take the column's cells that have two or more repeats in use, in rows that aren't excluded. Their typical scatter is the median of their standard deviations, or one reading's uncertainty from the division if that's larger. With an even count, the median is the mean of the middle two.
- A cell is wild if its standard deviation is more than five times that. If the typical scatter is 0, none is.
- A wild cell is judged like any other, so it isn't always marked. Its readings count in its value and in the fit until you exclude them.

### A lone reading

One reading can't show its own scatter. So a row's cell with exactly one reading in use borrows its column's, which adds in quadrature to the uncertainty from the division.

- That's the standard deviation pooled over the column's cells that have two or more repeats in use, leaving out wild cells and excluded rows.
- It only borrows if three or more such cells exist, counting wild ones. A cell in an excluded row lends nothing, but still borrows.
- The borrowed scatter is that cell's own, independent of other cells'. It counts wherever the scatter of repeats does, including the weights, the marks on rows, the ranking and the CSV. The worked row says where it came from.
- What's measured once never borrows, and borrowing plays no part in which repeats are marked.

## The rules that it keeps

The proofs are about the calculation, in site/src/rules, whenever it finishes. For every rule, these parts are only tested:

- That the page passes on what you type, shows what was worked out, saves it and can undo it.
- That a formula's text is read correctly, and which formulas are refused.
- That a sound formula gets a value and not an error, in a cell or as the result. The proofs say what the value is when there is one.

**Rounding affects only what's displayed.**

- Proved: Readings, an instrument's settings and the numbers in a formula are read with all their figures. Nothing is rounded in a cell's value and uncertainty, a formula's value, the slope, a mean or the result, apart from the cancelling under Limits. The calculation never calls the functions that round for display.
- Only tested: That nothing is rounded in the scatter that's borrowed, the line's weights and derivatives, the scatter about the line or between rows, the marks, the ranking, the comparison with an accepted value or the CSV. That choosing more or fewer figures changes nothing that's worked out.

**A result ends at the same decimal place as its uncertainty.**

- Proved: Any finite value with a finite uncertainty above 0 is written that way. Both are rounded to the nearest, at the finest place where the uncertainty has no more figures than you chose. So 3437 ± 230 is written 3400 ± 200.
- Only tested: How a power of ten is written, and numbers that have no uncertainty.

**A reading used twice is one measurement.**

- Proved: A cell's uncertainty from its division and repeats counts once, by however many formulas, points and means it reaches the result. Its effects are added with their signs, so short of overflow, f − f has no uncertainty and f + f has twice f's. What's measured once is the same measurement in every row. Giving part of a column's formula a column of its own changes nothing. No two columns have the same symbol. No mean has a scatter of its own in the result, which has at most one source for the scatter between rows.
- Only tested: That the derivatives are the right ones, and the size of the scatter about the line and between rows. So it's only tested that a sum of means is as sure as the mean of the sums, and that means of the same readings cancel.

**Borrowing changes no cell's value, and no uncertainty of a cell that has two or more repeats in use.**

- Proved: A cell of readings has the same mean whatever its column lends, and with two or more repeats in use, the same uncertainty. With one, its scatter is just what the column lends, and is its own. What's measured once never borrows.
- Only tested: When a column lends and how much, against a plain model. That a formula's cell keeps its value. That honest labs with lone readings seldom disagree with the truth.

**A cell shows the same readings that it counts.**

- Proved: The text that a cell's readings are taken from has no line break, and is just what was entered if that had none.
- Only tested: That its field and its form show that text, that a line break becomes a space, and that typing what's shown changes nothing.

**Each of an instrument's two errors of accuracy counts once.**

- Proved: Every cell that an instrument reads, in any row or column, has the same percent error and the same fixed ±. Each is as typed, or divided by √3 under that rule, and counts once in a formula, the line, a mean and the result.
- Only tested: That the effect on the result is the right size, against a model that scales and shifts all of an instrument's values. How small an effect has to be to count as canceled in the line. That the ranking puts the two errors together.

**Stating an accuracy moves no value, line or mark.**

- Proved: A cell of readings has the same value whatever the accuracy. The function that gives a value's own uncertainty, for the weights and the marks, leaves accuracy out.
- Only tested: That the formulas' values, the weights, the line, χ², the scatter and the marks then stay the same. Limits gives the cells that an accuracy leaves without a value.

**Columns that share an instrument never have different settings.**

- Proved: They have the same unit, division, zero error and accuracy after any edit, and that's checked whenever a file or the notebook is read. Saving a column makes it share with the one that you chose, or with none, and moves no other column. It only changes the settings of columns that shared with it before, and still do. Deleting a column changes no other's settings.
- Only tested: That the settings are those that you typed, and that a column which leaves keeps them.

**Suspect readings stay in until they're excluded.**

- Proved: A cell's mean has every repeat that isn't excluded. The line is the least squares fit to exactly the rows that have both values and aren't excluded. Excluding a row or a repeat, or putting it back, changes that one alone. Deleting a row leaves the rest as they were. Apart from Undo, no other edit changes which rows are excluded. The compiler also checks that only the views with those controls can call the functions that exclude, put back or delete.
- Proved, for ordinary numbers: There's a line whenever two of those rows differ in x, unless its uncertainty overflows. That covers up to 10,000 rows of values up to 10¹², where the two x values differ by at least 10⁻¹², and by at least a part in 10¹². Through the origin, one x has to be at least 10⁻¹² from 0.
- Only tested: That there's a line beyond those limits, with misreadings from 10⁻⁶⁴ to 10⁶³, and that its uncertainty doesn't overflow. Which readings are marked. That a double click on Exclude, Put back or a row's Delete acts once.

**The line is weighted unless you turn that off.**

- Proved: With weighting off, every point counts the same. With it on, each counts by its uncertainty, however many rows there are. The exception is when those weights give no line, as when a point has no uncertainty of its own, and then every point counts the same.
- Only tested: That a point's weight comes from its own readings alone, with any scatter that they borrow, and that the uncertainty in x is scaled by the right slope.

**A mean is of exactly the rows that have a value and aren't excluded.**

- Proved: Each mean in the result is the plain average of just those rows. Their uncertainties are carried into it however well they agree, and nothing else is, apart from the excess scatter. A result never uses both `f` and `mean(f)`, and a column with a mean in its formula has no value.
- Only tested: The size of the excess, and that it comes from just those rows. That the result waits only if there's nothing to average, or the values are too large.

**Older experiments give the same answers, apart from borrowing and formulas of several means.**

- Proved: A result with no mean in its formula comes from the line and what's measured once, and nothing else.
- Only tested: That the answers are the same as before, for the examples and an older file, even with a column that's called `mean`.

**Which repeats are marked doesn't depend on the order of a pair, or of the rows.**

- Proved: Judged by the same scatter, a cell of just two readings is marked in both orders or in neither. A marked pair names the only two readings in use in its cell. The scatter that a column's cells are judged by is exactly the same in any order of the rows.
- Only tested: A pair's order when its cell also has excluded repeats. The limit for a mark, which cells set it and which are wild. That nothing else affects whether a cell is marked.

**What you type or paste goes in its own cell, and harms no other.**

- Proved: What's typed in a cell stays there as typed, and changes no other cell. A pasted block replaces every cell that it covers, even with a blank or with text that can't be read, and changes no other reading. Only ordinary white space at a cell's ends is dropped. A block is only refused if it's too wide, and a refused block or column changes nothing. Adding a column changes no other column, and no reading. A cell with a no-break, narrow no-break or thin space between two digits has no value.
- Only tested: Telling a block from one cell, and splitting it into cells. That deleting a column leaves the other columns' readings.

**The ranking has the largest source of error first.**

- Proved: It's in order of the shares, lists each source once, and only leaves out one with under a billionth of the total.
- Only tested: The shares themselves.

The drawing and the worked row are only tested, against figures that were worked out by hand or by a separate script. So is the warning about degrees, and so is printing, by test/printing.mjs, which reads PDFs back.

## What it decides for you

The brief leaves these open.

- One reading is uncertain by half a division, unless you choose otherwise. That's added in quadrature to the standard error of a cell's repeats. The zero error is subtracted, and is taken as exact.
- While a column is joining an instrument, its form shows the settings that it will take, and they can't be typed in. So joining never changes another column. Once it has joined, they can be changed from any of the columns.
- A heading says "counted" for a division of 0, unless there's an accuracy.
- The graph's error bars and band include accuracy, as they do what's measured once. The residuals' bars don't.
- Each row's readings are independent of the other rows', apart from their instrument's accuracy. What's measured once is shared, so it doesn't average away.
- An uncertainty has one figure, or two if the first is 1, unless you choose otherwise. A half rounds away from zero. So does a number that's a half to seven more places, since it only differs by a float's noise.
- The line is weighted by the uncertainty in both x and y, unless you turn that off. Scatter beyond what the instruments explain is added as a source of error, but points that line up too well never shrink the uncertainty.
- Each mean goes by its own column's rows, so two in one formula may be over different rows.
- A row that's blank or unreadable in a plotted column isn't in the fit. The note under the graph counts the rows that are.
- A result agrees with an accepted value if it's within twice its uncertainty, and disagrees beyond three times.
- A gap that's exactly at a limit is within it, for an accepted value and for a mark.
- One cell is pasted as if it were typed. Two or more are a block, whose blank cells empty those that they cover. So is one that has a line break inside it.
- A line break inside a cell is shown and read as a space, even in a cell that's already saved. So `751,` and `748` on two lines are two repeats, as `751, 748` is.
- A decimal comma is refused, since `20,21` could be one reading or two.
- So is a no-break, narrow no-break or thin space directly between two digits, which is how spreadsheets set off thousands. A cell that's refused keeps its text and has no value.

## Limits

- Uncertainty is carried to first order, which is poor where it's a large part of the value.
- A value at a turning point is worked out to first order too, as courses teach. So the cosine of 0° ± 0.5° is shown as an exact 1, and such a point can turn the line's weighting off. The square root of a measured 0 is refused, which leaves its row out of the fit.
- An accuracy also costs a cell its value wherever any other uncertainty would: if it makes the 1 in `asin` or `acos` uncertain, or the power of a negative number, or is so large that it overflows. Overflow can cost the line too.
- Borrowing never costs a cell its value, short of overflow. So where a formula has no slope, as in the square root of a lone count of 0, the borrowed scatter isn't carried through that step, and the cell is as sure as it was without it. That root stays an exact 0, which is too sure.
- The line's weights are worked out six times, and may not settle when the points are far from a line. The page doesn't say when they haven't.
- Weighting is too sure of itself with two or three repeats, since a cell whose repeats happen to agree takes too much of the weight. Of 500 honest simulated pendulum labs with two timings a row, 44 said "Disagrees", against 6 without weighting. With three timings it was 24 and 4.
- With fewer than three cells that have repeats, a lone reading borrows nothing. It can then take most of the line's weight, make the result too sure and get good rows marked.
- Two misread rows can hide each other in a short table. Of six rows, neither may be marked, and it can take eight to mark both.
- Two slips in one cell can hide each other too, as in `36.94 370.6 37.06 369.9 37.01`.
- A gross slip among three repeats that are measured once may not be marked, as in `0.48 0.47 0.98`. It takes a fourth repeat.
- Slips in one column may still hide each other when half of its cells with repeats, or more, have one. So may slips that are too small to make their cells wild, and those among counts whose typical scatter is 0.
- The scatter about the line and the scatter between rows are separate sources, even where they come from the same readings. So a formula with both a mean and `slope` or `intercept` can be less sure than it should be, or too sure.
- No row is marked for being far from a mean. Marks come only from the line and from repeats.
- The advice for a mean can be meant for a line. It may say to add rows over a wider range, which would spoil the mean.
- With an ordinary space, `1 250` is two repeats.
- A pasted column whose lines end in a bare carriage return lands in one cell, as repeats.
- Units are only labels, and aren't converted. Angles are in radians, and the page warns if you take the sine of a column in degrees, but works it out as written. The warning stays in the column's heading or under the result, on screen and on paper, for as long as it applies. It doesn't follow an angle through a column that has no unit.
- An angle that's worked out, as by `atan`, is in radians even if its column's unit is °, and there's no warning. Nor is there one for `sin(θ * 180 / pi)`, which is the conversion upside down, while the sound `sin(θ * 3.1416 / 180)` gets one.
- Two numbers that agree to 13 figures are taken to cancel exactly, since what's left is a float's noise. Likewise a mean, a sine, a cosine, a tangent or a logarithm is 0 if it's that close to it, so the sine of 180° is 0, and 90° has no tangent. An accuracy is taken to cancel in the slope or the intercept if it has under a billionth of the effect that it could have had there.
- There may be no line if a plotted value is so large or small that its square overflows or vanishes, beyond about 10¹⁵⁰ or 10⁻¹⁵⁰. The page says so. There may be no mean of values that large either, and values that small show no scatter.
- It's meant for a lab's tens of rows. With a thousand, each entry takes about a second.
- About ten columns fit across a printed A4 page. The browser has to shrink a wider table, or cuts it off. It doesn't repeat headings that take over a quarter of the page, as an 80-character formula can in a narrow column, and it has to split a row that's taller than a page.
- Tabs share the open experiment. Turning to another in one tab turns every tab, and any change in one closes a half-filled form in the others.
- Undo lasts until the page is reloaded, or another tab changes the notebook.

## The code

- site/src/rules has the calculation, with no vars or views. Start at analysis.stet and quantity.stet.
- There, calculus.stet and worked_out.stet say what a formula and a worksheet mean, for the claims, and proofs/ has lemmas. None of those runs. model.tests, borrowing.tests and several_means.tests compare whole experiments with plain models.
- site/src/bench.stet has the page's state, and site/src/views has its views.
- test/printing.mjs prints the built page in Chromium, since a page test can't see where pages break.

It uses Stet's look, data table, undo, dialogs, menus, toasts, tooltips, shortcuts, icons and file button. These parts might have fitted, and were left:

- The data table's `grid` has no place for a heading of one's own, and refuses a paste that runs past the last row. So the cells are plain fields in a `data_table.Table`, and only its clipboard reader is used.
- `CodeField` edits many lines, where a formula is one line and Enter should save it.
- `zoomable` would enlarge the graph without redrawing its axes, and the residuals already show the small differences.
- `panes` fill a parent of fixed size, where this page scrolls and prints as one report.
- `sortable` isn't needed, since the order of rows and columns changes no result.
