// The warning about degrees, in a formula's form and under the result.
import ../bench
import ../rules/degrees

pub view DegreesWarning(text: Str) {
  if degrees.warning(text, bench.lab.columns) is some(warning) {
    <p class="alert warning">{warning}</p>
  }
}
