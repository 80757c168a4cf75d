// The dialog that explains the calculation, and sets the conventions that courses differ on.
import icons { Icon }
import widgets/dialog
import ../bench
import ../rules/readings { ScaleRule }
import ../rules/rounding { Figures }

pub view MethodButton() {
  var is_open = false

  <button class="ghost" on.click={@is_open = true}>
    <Icon name={icons.sigma}/><span class="command-name">"Method"</span>
  </button>
  if @is_open {
    <dialog.Dialog class="method" aria-label="Method" on.close={@is_open = false}>
      <h2>"Method"</h2>
      <Conventions/>
      <Explanation/>
      <footer><button class="primary" on.click={@is_open = false}>"Done"</button></footer>
    </dialog.Dialog>
  }
}

view Conventions() {
  <div class="conventions">
    <label>
      "One reading is uncertain by"
      <select value={bench.lab.scale_rule} on.change={bench.change(lab => lab.scale_rule = value)}>
        for rule in ScaleRule.all { <option value={rule.name}>{rule.label}</option> }
      </select>
    </label>
    <label>
      "An uncertainty is shown to"
      <select
        value={bench.book.figures}
        on.change={bench.change_book(book => book.figures = value)}
      >
        for figures in Figures.all { <option value={figures.name}>{figures.label}</option> }
      </select>
    </label>
  </div>
}

view Explanation() {
  <dl>
    <dt>"Readings"</dt>
    <dd>
      "A cell's repeats are averaged, and the zero error is taken off. The uncertainty from the "
      "division and the standard error of the repeats are added in quadrature."
    </dd>
    <dt>"Accuracy"</dt>
    <dd>
      "An instrument is wrong in the same way in every row. Its percent accuracy is one error, "
      "which scales all its values after the zero error is taken off, and its fixed ± is a second, "
      "which shifts them all. Each is an uncertainty as typed, or is divided by √3 under “Division "
      "÷ √12”, and they add in quadrature with the rest. Neither averages away with repeats or "
      "rows, and each cancels where the algebra says so, as a shift does in a slope. They play no "
      "part in the weights, χ², the scatter about the line or between rows, or the marks. The "
      "ranking has one source for both. A given value, such as a 5% resistor, is measured once "
      "with a division of 0."
    </dd>
    <dt>"Sharing"</dt>
    <dd>
      "Columns on the same instrument have one unit, division, zero error and accuracy, and the "
      "same two errors of accuracy. So a thermometer's fixed ± drops out of a difference of "
      "temperatures. A cell's uncertainty from its division and repeats stays its own, and each "
      "column's repeats are judged apart. A column that joins takes the other's settings, and one "
      "that leaves keeps a copy. Equal settings alone never make two columns share."
    </dd>
    <dt>"Formulas"</dt>
    <dd>
      "Uncertainty is carried by partial derivatives, back to the measurements themselves. So a "
      "reading that's used twice counts once, and x − x is exactly 0. This is a first-order "
      "method, which is poor where an uncertainty is a large part of its value."
    </dd>
    <dt>"The line"</dt>
    <dd>
      "It's fitted by least squares, with weights from the uncertainty in both x and y. What's "
      "measured once is in every point, so it doesn't average away. If the points scatter more "
      "than the instruments explain, the excess is one more source of error. The shaded band is "
      "the line's uncertainty."
    </dd>
    <dt>"Means"</dt>
    <dd>
      "Under What to find, mean(f) is the plain average of a column f, in the rows that have a "
      "value and aren't excluded. It's never weighted, and needs no graph. Its uncertainty is "
      "carried from those values, so four readings of ± 0.2 give ± 0.1, but what's measured once "
      "and accuracy don't average away. If the values scatter more than their own readings "
      "explain, the excess is added as “Scatter between rows”, so that the two together come to "
      "s/√n. Values that agree too well never shrink the uncertainty, and one row has no scatter. "
    </dd>
    <dt>"Several means"</dt>
    <dd>
      "The scatter between rows counts once, for the whole formula. In each row, each averaged "
      "value's departure from its mean is multiplied by the result's derivative by that mean, and "
      "divided by √(n(n − 1)) for that mean's n rows. These are added with their signs, and the "
      "squares of the rows' sums add up to the variance that's seen. Only what the averaged "
      "readings don't explain is added. The scatter about the line stays a separate source."
    </dd>
    <dt>"Suspects"</dt>
    <dd>
      "To be marked, a row has to be off the line through the others by over three times its "
      "uncertainty, and by more than their scatter allows at 99%. That usually takes four rows, "
      "and finds up to three at a time. One of three or more repeats is judged likewise against "
      "its column's scatter. Nothing is dropped unless you exclude it, and an excluded repeat "
      "stays in its cell, in [brackets]."
    </dd>
    <dt>"Pairs"</dt>
    <dd>
      "A cell with just two repeats in use is marked if they differ by more than √2 × the usual "
      "scatter × the same 99% margin, for the degrees of freedom of the column's other cells. The "
      "usual scatter is the standard deviation pooled over those cells, or one reading's "
      "uncertainty from the division if that's larger. Excluded rows and repeats don't count. A "
      "pair isn't judged if no other cell of its column has repeats in use, if it's measured once, "
      "or if its row is excluded. Either reading could be the wrong one, so both count until you "
      "exclude one."
    </dd>
    <dt>"Wild cells"</dt>
    <dd>
      "Two slips in one column could each widen the scatter that the other is judged by. So take "
      "the cells with two or more repeats in use, in rows that aren't excluded. Their typical "
      "scatter is the median of their standard deviations, or one reading's uncertainty from the "
      "division if that's larger. A cell is wild if its standard deviation is more than five times "
      "that, and none is if it's 0. A wild cell adds neither scatter nor degrees of freedom when "
      "another cell is judged. It's still judged like any other, and its readings count until you "
      "exclude them."
    </dd>
    <dt>"Lone readings"</dt>
    <dd>
      "One reading can't show its own scatter. So a row's cell with just one in use borrows its "
      "column's, which adds in quadrature to the uncertainty from the division. That's the standard "
      "deviation pooled over the cells with two or more repeats in use, leaving out wild cells and "
      "excluded rows. It only borrows if there are three or more such cells, counting wild ones. "
      "What it borrows is its own, independent of other cells', and counts wherever the scatter "
      "of repeats does. What's measured once never borrows."
    </dd>
    <dt>"Rounding"</dt>
    <dd>"Only what's shown is rounded, and a value ends at the same place as its uncertainty."</dd>
  </dl>
}
