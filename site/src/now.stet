// Which 6 am starts have gone, by the device's clock. Nothing that works out the date imports this.
import ./line { morning_of }
import ./model { Model }

// `first_morning` is the first day whose start hasn't gone. This is all that the page needs of the
// time, so what depends on it is worked out again only twice a day.
pub type Now { pub readonly today: Int, pub readonly first_morning: Int }

// `minute` is what the clock reads, counted from midnight at the start of day 0.
pub fn Now.new(minute: Int) -> Now {
  claim result.today * 24 * 60 <= minute < (result.today + 1) * 24 * 60

  // A day's start has gone from 6:01 am.
  claim every day: Int { result.has_gone(day) == (minute >= (day * 24 + 6) * 60 + 1) }

  today = minute.floor_div(24 * 60)
  Now { today, first_morning: if minute > morning_of(today) * 60 { today + 1 } else { today } }
}

pub fn Now.has_gone(self, start: Int) -> Bool { start < @first_morning }

spec fn is_open(now: Now, model: Model, day: Int) -> Bool {
  not now.has_gone(day)
    and day >= model.checked_on
    and not (model.line.sundays_off and day.floor_mod(7) == 6)
}

// The first day on which she can still start the line.
pub fn Now.next_start(self, model: Model) -> Int {
  claim is_open(self, model, result)
  claim every sooner: Int {
    if sooner < result { not is_open(self, model, sooner) }
  }

  day = max(model.checked_on, @first_morning)
  if model.line.works_on(day) { day } else { day + 1 }
}
