// The grower's figures, which the browser keeps, and all that follows from them.
import locale
import storage
import ./calendar
import ./planner
import ./settings { Settings }
import ./working { Working }

live saved = storage.slot("settings", Settings {})

pub var today = current_day()

pub live entered = @saved.value.shown_field(@today)
pub live shown_in = @saved.value.units
pub live start = planner.latest_start(@entered.model())
pub live sums = Working(@entered, @shown_in)

fn current_day() -> Int {
  calendar.from_date(locale.local_date(Clock.now()) else panic("the device has no time zone"))
}

// A page that's left open overnight has one day less to count down.
task follow_calendar {
  loop {
    await sleep(1m)
    @today = current_day()
  }
}
