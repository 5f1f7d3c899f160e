// What the model says of one station, as it is and after each change that it could take.

import ./demand { Answers, Failures }
import ./station { Change, Station }

pub type Outlook {
  pub readonly index: Size,
  pub readonly station: Station,
  pub readonly failures: Failures,
  // One for each Change, in order.
  savings: List<Failures?>,
}
  claim @station.flaw() is none
  claim @savings.size == Change.all.size
  claim every change: Change {
    (@savings[Int(change)] is none) == (@station.after(change) is none)
  }

pub fn Outlook.new(index: Size, station: Station, edit answers: Answers) -> Outlook {
  proved require station.flaw() is none
  claim if succeeds { result.index == index and result.station == station }

  failures = answers.failures(index, station)
  var savings = List<Failures?>()
  for change in Change.all {
    savings.push(match station.after(change) {
      some(changed) => failures - answers.failures(index, changed)
      none => none
    })
  }

  Outlook { index, station, failures, savings }
}

// How many failures a change would save here. It's negative if the change would hurt, and none if
// the station can't take it.
pub fn Outlook.saving(self, change: Change) -> Failures? { @savings[Int(change)] }
