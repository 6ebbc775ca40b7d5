// The visitors' limit, which cuts short the doubt that a visitor's missed record leaves.
import ./calendar { hour_seconds }
import ./lapse_rules { are_limited, leave_no_longer_doubt }
import ./period { Period }
import ./stays { Stay }

// The longest that a visitor's stay is taken to last, if one of its records was missed.
pub type Hours = Int where it > 0, "has to be at least 1"

pub fn limited(take all_stays: List<Stay>, limit: Hours?) -> List<Stay> {
  claim are_limited(old all_stays, limit, result)
  claim leave_no_longer_doubt(result, limit)

  hours = limit else return all_stays
  for edit stay in all_stays { stay.window = window_within(stay, hours) }
  all_stays
}

fn window_within(stay: Stay, hours: Hours) -> Period {
  window = stay.window

  // This compares hours, since a huge limit has more seconds than an Int holds.
  if stay.party != :visitors or window.seconds() / hour_seconds < hours { return window }

  match stay.kind {
    // The records show that this car was there. If it were dropped, a hand count that included it
    // could put a tenant over.
    :complete => window
    :missed_exit => Period { ..window, until: window.from + hours * hour_seconds }
    :missed_entry => Period { ..window, from: window.until - hours * hour_seconds }
  }
}
