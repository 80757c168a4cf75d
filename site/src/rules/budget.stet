// Splits a result's uncertainty among the measurements that cause it.
import ./quantity { Doubt, Quantity, Source }

// A `column` is its divisions and scatter, over all of its rows. `accuracy` is both parts of an
// instrument's, `line` is the points' scatter about the line, and `between_rows` is the rows'
// scatter about the means.
pub type Cause = column(Int) | accuracy(instrument: Int) | line | between_rows

// One cause's part in a result's uncertainty. `doubt` is in the result's unit, and `billionths` is
// its share of the result's variance.
pub data Share { cause: Cause, doubt: Doubt, billionths: Int }

fn cause_of(source: Source) -> Cause {
  match source {
    :reading(column, _) | :constant(column) => :column(column)
    :accuracy(instrument, _) => :accuracy(instrument)
    :line(_) => :line
    :between_rows => :between_rows
    :probe => panic("a probe never leaves evaluate.rate_by")
  }
}

pub fn Share.percent(self) -> F64 { F64(@billionths) / 1e7 }

// Returns the sources that matter at all, with the one that limits the result first.
pub fn ranking(answer: Quantity) -> List<Share> {
  claim every at in 1..result.size { result[at - 1].billionths >= result[at].billionths }

  // A cause is listed once, and is only left out if its share rounds to no billionths.
  claim result.all_distinct(share => share.cause)
  claim every cause, doubt in doubts_by_cause(answer) {
    billionths_of(doubt, answer) == 0 or any share in result {
      identical(share, Share { cause, doubt, billionths: billionths_of(doubt, answer) })
    }
  }

  total = answer.uncertainty()
  var shares = List<Share>()
  for cause, doubt in doubts_by_cause(answer) {
    billionths = ((doubt.size() / total).powi(2) * 1e9).round().to_int_clamped(0, 1_000_000_000)
    if billionths > 0 { shares.push(Share { cause, doubt, billionths }) }
  }

  shares.sort_by(share => -share.billionths)
  shares
}

spec fn billionths_of(doubt: Doubt, answer: Quantity) -> Int {
  share = doubt.scale.hypot(doubt.scatter) / answer.uncertainty()
  (share * share * 1e9).round().to_int_clamped(0, 1_000_000_000)
}

fn doubts_by_cause(answer: Quantity) -> Map<Cause, Doubt> {
  claim every source, _ in answer.terms { result.has(cause_of(source)) }

  var doubts = Map<Cause, Doubt>()
  for source, term in answer.terms {
    edit doubt = doubts.get_or_insert(cause_of(source), Doubt {})
    doubt.scale = doubt.scale.hypot(term.rate * term.doubt.scale)
    doubt.scatter = doubt.scatter.hypot(term.rate * term.doubt.scatter)
  }

  doubts
}
