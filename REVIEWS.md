# Reviews

## 2027-01-09, of commit 8d08a53

I read the code and drove the built page in Chromium. I found two bugs, and changed no code.

I tried 545 single misreadings in eight kinds of lab, of which 538 marked the right row and none marked a wrong one. I compared 1,796 roundings with exact decimal arithmetic, and all agreed. I also tried means with accuracy and constants, odd text and extreme numbers, pastes of up to 3,000 rows (3 s), the print layout, double clicks, Undo with a form open, a reload and a close in the middle of typing, a file opened twice and one cut short, a damaged notebook, and two tabs. Two tabs lost an entry only when a script pressed Enter in both at once, and not when they were 5 ms apart.

### Bugs

**1. Readings that reach the result through two means aren't treated as the same measurements.** Give d a division of 0.01 and the rows 2.31, 2.45, 2.38, 2.52, 2.29. Add the column r = `d / 2`.

| What to find | Right | The page |
|-|-|-|
| `mean(d) / mean(r)` | exactly 2, as it gives for `mean(d) / (mean(d) / 2)` | 2.00 ± 0.05 |
| `mean(d) * mean(r)^2` | 3.41 ± 0.18, as it gives for `mean(d) * (mean(d) / 2)^2` | 3.41 ± 0.14 |

Both means are of the same five readings, and SPEC.md says that a reading used twice in a formula is one measurement. The uncertainty can come out too large or too small, with no warning. README.md does say that each column's excess scatter is taken as independent, but its example is of two instruments, and here there's only one.

**2. A pasted cell that has its repeats on two lines is shown as one wrong number, and becomes that number when it's edited.** Give n a division of 1, and find `mean(n)`. Into row 1, paste `"751\n748"\r\n750\r\n752\r\n`, which is how a spreadsheet copies three cells when the first has a line break.

- Right: row 1 shows both readings, as `751 748`, or else is refused. Adding a third repeat keeps the first two.
- The page: row 1 shows `751748` beside the value 749.5 ± 1.6, even after a reload. Press End there, and type a space and `750`. The cell is now `751748 750`, the two readings are gone, and the result goes from 750.5 ± 0.8 to (1.3 ± 1.3) × 10⁵. Nothing is marked. Likewise 20.1 and 20.3 show as `20.120.3`.

### For the owner to decide

These may be as intended, but could hurt a student. I left out the limits that earlier tickets settled.

1. **Two misread rows can hide each other in a short table.** Plot I (division 0.1) = 10.1, 202, 30.4, 40.4, 505, 60.7 against V (division 0.01) = 1.00 to 6.00. Two decimal points have slipped, but nothing is marked, and the advice is to look for a curve. With a seventh good row one is marked, and with an eighth both. Method says that it "finds up to three at a time", and README.md gives no such limit for rows.
2. **So can two slips in one cell.** In the pendulum example, make row 4's t `36.94 370.6 37.06 369.9 37.01`. It shows 170 ± 80, and nothing is marked. README.md only says that a wild cell isn't always marked.
3. **A misread row in a mean is never marked,** as Limits says. With t = 2.31, 2.45, 23.8, 2.52, 2.29, `mean(t)` is 7 ± 4. The advice says to look for a misread row, but not which.
4. **Means of columns that rise together give misleading advice.** With V = 1.00 to 5.00 and I = 10.1, 20.2, 30.4, 40.4, 50.5, `1000 * mean(V) / mean(I)` is 100 ± 30, and says to look for a misread row. None is misread, and the mean of a column `1000 * V / I` is 98.94 ± 0.17. Limits and Method warn of this, but the result doesn't.
5. **With few repeats, the weighted line is too sure of itself.** I simulated 500 honest pendulum labs of six lengths, with two timings each that scatter by 0.1 s. With the default weighting, 44 said "Disagrees" with the true g, and without it 6 did. With three timings it was 24 and 4.
6. **Degrees aren't followed through a column that has no unit,** as Limits says. With θ = 29 in °, h = `θ / 2` and s = `sin(h)`, s is 0.93 ± 0.09 where the student meant 0.25, and there's no warning.
7. **A pasted column whose lines end in a bare carriage return lands in one cell.** In the wire example, `0.50\r1.00\r1.50` in row 1 of m becomes three repeats, 1.0 ± 0.3. I don't know that any current spreadsheet copies that way.
