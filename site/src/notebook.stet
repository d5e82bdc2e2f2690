// The grower's figures, which the browser keeps, and all that follows from them.
import locale
import storage
import ./calendar
import ./field { Field, Input }
import ./now { Now }
import ./planner
import ./settings { Replacement, Settings }
import ./units { Units }
import ./working { Working }

live saved = storage.slot("settings", Settings {})

pub var now = read_clock()

pub live today = @now.today
pub live entered = @saved.value.shown_field(@today)
pub live own_field = @saved.value.own_field
pub live is_example = @own_field is none
pub live shown_in = @saved.value.units
pub live cutting = @entered.counted_cutting()
pub live verdict = planner.decide(@entered.model())
pub live start = if @verdict is :start(day, _) { some(day) } else { none }
pub live sums = Working(@entered, @shown_in)

// Only the cutting can be set to none.
pub fn set(input: Input, amount: Int?) {
  if amount == @entered.get(input) { return }
  day = @today
  @saved.change(it => it.set(day, input, amount))
}

// Takes back what she has done to one input since her own field was `earlier`.
pub fn put_back(input: Input, earlier: Field?) {
  if earlier == @own_field { return }
  day = @today
  @saved.change(it => it.put_back(day, input, earlier))
}

pub fn set_sundays_off(sundays_off: Bool) {
  day = @today
  @saved.change(it => it.set_sundays_off(day, sundays_off))
}

pub fn switch_units(chosen: Units) { @saved.change(it => it.switch_units(chosen)) }

// Returns the way back, if she's to be offered one.
pub fn replace_figures(wanted: Replacement) -> Replacement? {
  @saved.change(it => it.replace(wanted))
}

fn read_clock() -> Now {
  moment = Clock.now()
  offset = locale.utc_offset(moment) else panic("the device has no time zone")
  Now(calendar.minute_of(moment + offset))
}

// A page that's left open looks again as each minute begins.
task follow_clock {
  loop {
    await sleep(1m - Duration.from_ms(Clock.now().ms().floor_mod(60_000)))
    @now = read_clock()
  }
}
