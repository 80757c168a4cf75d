// A graph's axis, which begins and ends at round numbers.

// Its ticks are at each whole multiple, from `first` to `last`, of `stride × 10^place`. They're
// labeled in units of 10^`power`.
pub data Axis { first: Int, last: Int, stride: Int, place: Int, power: Int }

pub data Tick { value: F64, label: Text }

// Returns an axis of about `steps` steps, or none if the values are too extreme to draw.
pub fn covering(values: [F64], steps: Int) -> Axis? {
  var low = try values.min(), high = try values.max()
  size = max(low.abs(), high.abs())
  if not (size < 1e300) { return none }
  if size < 1e-290 {
    (low, high) = (low - 1.0, high + 1.0)
  } else if high - low < 1e-12 * size {
    (low, high) = (low - size / 10.0, high + size / 10.0)
  }

  least_step = (high - low) / F64(steps)
  place = try least_step.log10().floor().to_int()
  stride = [1, 2, 5].first_where(it => F64.from_decimal(it, place) >= least_step) else 10
  step = F64.from_decimal(stride, place)
  first_place = try max(max(low.abs(), high.abs()), step).log10().floor().to_int()
  Axis {
    first: try (low / step).floor().to_int(),
    last: try (high / step).ceil().to_int(),
    stride: if stride == 10 { 1 } else { stride },
    place: if stride == 10 { place + 1 } else { place },
    power: if -3 <= first_place <= 4 { 0 } else { first_place },
  }
}

pub fn Axis.low(self) -> F64 { F64.from_decimal(@first * @stride, @place) }

pub fn Axis.high(self) -> F64 { F64.from_decimal(@last * @stride, @place) }

// How far along the axis a value is, from 0 to 1.
pub fn Axis.fraction(self, value: F64) -> F64 { (value - @low()) / (@high() - @low()) }

pub fn Axis.ticks(self) -> List<Tick> {
  List.filled_by(@last - @first + 1, at => {
    units = (@first + at) * @stride
    label = F64.from_decimal(units, @place - @power).to_fixed(max(@power - @place, 0))
    Tick { value: F64.from_decimal(units, @place), label: label.replace("-", "−") }
  })
}

fn labels(values: [F64]) -> List<Text> {
  covering(values, 5)?.ticks().map(tick => tick.label) else []
}

expect labels([0.13, 1.18]) == ["0.0", "0.5", "1.0", "1.5"]
expect labels([-30.0, 12.0]) == ["−30", "−20", "−10", "0", "10", "20"]
expect labels([2e-7, 6.5e-7]) == ["2", "3", "4", "5", "6", "7"]
expect labels([0.0]) == ["−1.0", "−0.5", "0.0", "0.5", "1.0"]

test "every value is on its axis, which has a handful of ticks" (values: List<F64>) {
  finite = values.filter(value => value.abs() < 1e300)
  if finite.is_empty() { return }
  axis = covering(finite, 5) else panic("these can be drawn")
  expect finite.all(value => -0.001 <= axis.fraction(value) <= 1.001)
  expect 2 <= axis.ticks().size <= 8
}
