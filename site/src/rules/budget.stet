// Splits a result's uncertainty among the measurements that cause it.
import ./quantity { Doubt, Quantity }

// One column's part in a result's uncertainty, over all of its rows. `column` is none for the
// points' scatter about the line. `doubt` is in the result's unit, and `billionths` is its share of
// the result's variance.
pub data Share { column: Int?, doubt: Doubt, billionths: Int }

pub fn Share.percent(self) -> F64 { F64(@billionths) / 1e7 }

// Returns the sources that matter at all, with the one that limits the result first.
pub fn ranking(answer: Quantity) -> List<Share> {
  claim every at in 1..result.size { result[at - 1].billionths >= result[at].billionths }

  // A column is listed once, and is only left out if its share rounds to no billionths.
  claim result.all_distinct(share => share.column)
  claim every column, doubt in doubts_by_column(answer) {
    billionths_of(doubt, answer) == 0 or any share in result {
      identical(share, Share { column, doubt, billionths: billionths_of(doubt, answer) })
    }
  }

  total = answer.uncertainty()
  var shares = List<Share>()
  for column, doubt in doubts_by_column(answer) {
    billionths = ((doubt.size() / total).powi(2) * 1e9).round().to_int_clamped(0, 1_000_000_000)
    if billionths > 0 { shares.push(Share { column, doubt, billionths }) }
  }

  shares.sort_by(share => -share.billionths)
  shares
}

spec fn billionths_of(doubt: Doubt, answer: Quantity) -> Int {
  share = doubt.scale.hypot(doubt.scatter) / answer.uncertainty()
  (share * share * 1e9).round().to_int_clamped(0, 1_000_000_000)
}

fn doubts_by_column(answer: Quantity) -> Map<Int?, Doubt> {
  claim every source, _ in answer.terms { result.has(source.column()) }

  var doubts = Map<Int?, Doubt>()
  for source, term in answer.terms {
    edit doubt = doubts.get_or_insert(source.column(), Doubt {})
    doubt.scale = doubt.scale.hypot(term.rate * term.doubt.scale)
    doubt.scatter = doubt.scatter.hypot(term.rate * term.doubt.scatter)
  }

  doubts
}
