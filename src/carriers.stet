// How each carrier is performing. Totals are kept for each quarter of an hour, since hours in India
// begin on the half hour in UTC.
import server/store
import ./pairing { Pairing }
import ./reports { Name, Receipt, Time }
import ./status { Status }

const step = 15m

// Submissions count when they were sent, and receipts when they were done.
pub data Tally {
  pending: Int = 0,
  delivered: Int = 0,
  failed: Int = 0,
  conflicting: Int = 0,
  delivery_seconds: Int = 0,  // summed over the delivered submissions
  doubtful_receipts: Int = 0,
  unmatched_receipts: Int = 0,
}

pub fn Tally.sent(self) -> Int { @pending + @delivered + @failed + @conflicting }

// `change` is 1 to count a submission, and -1 to take it out again.
pub fn Tally.count_submission(edit self, sent_at: Time, status: Status, change: Int) {
  match status {
    :awaiting | :in_progress => @pending += change
    :failed => @failed += change
    :conflicting => @conflicting += change
    :delivered(at) => {
      @delivered += change

      // A quick delivery can be dated before its sending, since the clocks differ.
      if at > sent_at { @delivery_seconds += change * (at - sent_at).seconds() }
    }
  }
}

pub fn Tally.count_receipt(edit self, receipt: Receipt, pairing: Pairing, change: Int) {
  if not receipt.stat.is_final() { return }
  match pairing {
    :doubtful => @doubtful_receipts += change
    :unmatched => @unmatched_receipts += change
    :paired(_) | :assigned(_, _) | :dismissed(_) => {}
  }
}

fn Tally.add(edit self, other: Tally) {
  @pending += other.pending
  @delivered += other.delivered
  @failed += other.failed
  @conflicting += other.conflicting
  @delivery_seconds += other.delivery_seconds
  @doubtful_receipts += other.doubtful_receipts
  @unmatched_receipts += other.unmatched_receipts
}

pub type Table = store.Table<(Moment, Name), Tally, store.OnDisk>

pub fn update(edit tallies: Table, carrier: Name, at: Time, make_edit: fn(edit Tally)) {
  key = (at.round_down(step), carrier)
  var tally = tallies.get(key) else Tally {}
  make_edit(edit tally)
  tallies.put(key, tally)
}

// Adds up the quarter hours that the period touches.
pub fn totals(tallies: Table, from: Time, until: Time) -> Map<Name, Tally> {
  var by_carrier = Map<Name, Tally>()
  for row in tallies.all().from(from.round_down(step)).before(until.round_up(step)) {
    (_, carrier) = row.key()
    by_carrier.get_or_insert(carrier, Tally {}).add(row.value())
  }

  by_carrier
}
