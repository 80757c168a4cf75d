# Reviews

## 2027-01-09, of commit 8d08a53

I read the code and drove the built page in Chromium. I found two bugs, and changed no code.

I tried 545 single misreadings in eight kinds of lab, of which 538 marked the right row and none marked a wrong one. I compared 1,796 roundings with exact decimal arithmetic, and all agreed. I also tried means with accuracy and constants, odd text and extreme numbers, pastes of up to 3,000 rows (3 s), the print layout, double clicks, Undo with a form open, a reload and a close in the middle of typing, a file opened twice and one cut short, a damaged notebook, and two tabs. Two tabs lost an entry only when a script pressed Enter in both at once, and not when they were 5 ms apart.

### Bugs

**1. Readings that reach the result through two means aren't treated as the same measurements.** Give d a division of 0.01 and the rows 2.31, 2.45, 2.38, 2.52, 2.29. Add the column r = `d / 2`.

| What to find | Right | The page |
|-|-|-|
| `mean(d) / mean(r)` | exactly 2, as it gives for `mean(d) / (mean(d) / 2)` | 2.00 ± 0.05 |
| `mean(d) * mean(r)^2` | 3.41 ± 0.18, as it gives for `mean(d) * (mean(d) / 2)^2` | 3.41 ± 0.14 |

Both means are of the same five readings, and SPEC.md says that a reading used twice in a formula is one measurement. The uncertainty can come out too large or too small, with no warning. README.md does say that each column's excess scatter is taken as independent, but its example is of two instruments, and here there's only one.

**2. A pasted cell that has its repeats on two lines is shown as one wrong number, and becomes that number when it's edited.** Give n a division of 1, and find `mean(n)`. Into row 1, paste `"751\n748"\r\n750\r\n752\r\n`, which is how a spreadsheet copies three cells when the first has a line break.

- Right: row 1 shows both readings, as `751 748`, or else is refused. Adding a third repeat keeps the first two.
- The page: row 1 shows `751748` beside the value 749.5 ± 1.6, even after a reload. Press End there, and type a space and `750`. The cell is now `751748 750`, the two readings are gone, and the result goes from 750.5 ± 0.8 to (1.3 ± 1.3) × 10⁵. Nothing is marked. Likewise 20.1 and 20.3 show as `20.120.3`.

### For the owner to decide

These may be as intended, but could hurt a student. I left out the limits that earlier tickets settled.

1. **Two misread rows can hide each other in a short table.** Plot I (division 0.1) = 10.1, 202, 30.4, 40.4, 505, 60.7 against V (division 0.01) = 1.00 to 6.00. Two decimal points have slipped, but nothing is marked, and the advice is to look for a curve. With a seventh good row one is marked, and with an eighth both. Method says that it "finds up to three at a time", and README.md gives no such limit for rows.
2. **So can two slips in one cell.** In the pendulum example, make row 4's t `36.94 370.6 37.06 369.9 37.01`. It shows 170 ± 80, and nothing is marked. README.md only says that a wild cell isn't always marked.
3. **A misread row in a mean is never marked,** as Limits says. With t = 2.31, 2.45, 23.8, 2.52, 2.29, `mean(t)` is 7 ± 4. The advice says to look for a misread row, but not which.
4. **Means of columns that rise together give misleading advice.** With V = 1.00 to 5.00 and I = 10.1, 20.2, 30.4, 40.4, 50.5, `1000 * mean(V) / mean(I)` is 100 ± 30, and says to look for a misread row. None is misread, and the mean of a column `1000 * V / I` is 98.94 ± 0.17. Limits and Method warn of this, but the result doesn't.
5. **With few repeats, the weighted line is too sure of itself.** I simulated 500 honest pendulum labs of six lengths, with two timings each that scatter by 0.1 s. With the default weighting, 44 said "Disagrees" with the true g, and without it 6 did. With three timings it was 24 and 4.
6. **Degrees aren't followed through a column that has no unit,** as Limits says. With θ = 29 in °, h = `θ / 2` and s = `sin(h)`, s is 0.93 ± 0.09 where the student meant 0.25, and there's no warning.
7. **A pasted column whose lines end in a bare carriage return lands in one cell.** In the wire example, `0.50\r1.00\r1.50` in row 1 of m becomes three repeats, 1.0 ± 0.3. I don't know that any current spreadsheet copies that way.

## 2027-01-09, a second review, of commit 089b0b2

I read the code and drove the built page in Chromium, looking where the review above didn't. I found two small bugs, and changed no code. The two above are still open.

These held up: 900 random edits, after every fifth of which the page matched a fresh tab's; Back after another tab's change; full storage, which is reported; Ctrl+Z in the title, a constant and the question before deleting an experiment; pastes with quotes, headings and blank lines; and formulas nested 100 deep. Of 434 random formulas, 430 matched numerical derivatives in the CSV, and the other four got no value at an edge such as `acos(b / b)`. Of 500 single misreadings in labs with one to three repeats a row, 473 marked the right row and none a wrong one.

### Bugs

**1. The result can take the sine of degrees with no warning.** In a new experiment, measure A = 60.0 and D = 38.9 once each, with a division of 0.1 and no unit yet. Find `sin((A + D) / 2) / sin(A / 2)`. Then give A and D the unit °.

- Right: a warning, since README.md says that "the page warns if you take the sine of a column in degrees". A column with such a formula keeps one in its heading. The prism's index is 1.5197 ± 0.0008.
- The page: 0.74 ± 0.02, with no warning at any step. The warning is only inside the form for What to find, while that's open. So a lab partner who opens such a file sees none either.

**2. A printed table loses its headings after the first page, and splits a row between pages.** In the wire example, make d `0.48 0.47 0.49 0.48 0.47 0.49 0.48 0.48 0.47 0.49`. Add rows 9 to 32, with m = 4.50 to 16.00 in steps of 0.5, and x = 3.8 to 13.0 in steps of 0.4. Print it to a PDF on A4.

- Right: each page says what its columns are, and each row is whole. README.md says that the page is meant for tens of rows.
- The page: from row 14 on, the heading has only "Row" and "Use", and is blank over m, x, σ and ε. Row 31 ends page 2 with σ and ε but no readings, and those start page 3 with no row number. Also, d's repeats are cut off after the seventh, though the worked row has all ten.

### For the owner to decide

1. **Deleting honest repeats makes the result surer, and wrong.** A cell with one reading has no scatter, so it takes most of the weight. In the pendulum example, exclude 38.85, and g is 9.81 ± 0.03. Keep only 43.11 in row 6, and it's 9.743 ± 0.019, "Disagrees". Also keep only 25.28 in row 1, and it's 9.715 ± 0.010, with χ² = 0.64, nothing marked, and the advice to measure L with a finer instrument. I simulated 200 honest labs with three timings a row, scattering by 0.1 s. Of those, 9 said "Disagrees". With one timing in the last row 66 did, against 6 without weighting. The page leads there itself: excluding one of a pair took labs of pairs from 19 in 200 to 41. This is case 5 above, but worse, and Limits doesn't give it.
2. **The same weights mark good rows.** With one timing in rows 2 and 4 and three in the rest, 46 of 200 honest labs had a row marked as off the line, against 6 without weighting.
3. **A gross slip among three repeats that are measured once isn't marked.** In the wire example, exclude row 6, and make d `0.48 0.47 0.98`, a micrometer misread by one turn. E is 110 ± 60 GPa, "Agrees with 200", and the advice is to take four times as many repeats. With a fourth repeat it's marked.
4. **An angle that's worked out is in radians, even under a ° sign.** With h = 15.2 and x = 10.0, a column `atan(h / x)` with the unit ° is 0.989 ± 0.003°, where the student meant 56.7°. Limits says that angles are in radians, but the page gives no warning. Nor does it for `sin(θ * 180 / pi)`, which is the conversion upside down, while it does for the sound `sin(θ * 3.1416 / 180)`.
5. **A mean gets advice that's meant for a line.** With x = 10.0 in four rows and a division of 0.4, `mean(x)` says to "add rows over a wider range". Other values of x would spoil that mean.
