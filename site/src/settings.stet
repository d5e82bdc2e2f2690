// What the page remembers between visits.
import json { Json }
import ./field { Field, Input }
import ./units { Units }

// Until the grower changes something, she has no field of her own, and sees the example.
pub data Settings { own_field: Field? = none, units: Units = :us }
pub Settings is Json

pub fn Settings.shown_field(self, today: Int) -> Field { @own_field else field.example(today) }

// Every control that changes a figure comes through here.
pub fn Settings.set(edit self, today: Int, input: Input, amount: Int) {
  spec before = (old self).shown_field(today)
  spec wanted = before.changed(input, amount)
  spec scale = (old @units).scale(input)

  // The answer never changes unless she can see that a figure has.
  claim if scale.ticks(wanted.get(input)) == scale.ticks(before.get(input)) {
    identical(self, old self)
  } else {
    @own_field == wanted and @units == old @units
  }

  @own_field = @shown_field(today).changed(input, amount)
}

pub fn Settings.switch_units(edit self, chosen: Units) {
  // The date is worked out from the field alone, so this leaves it as it was.
  claim every today: Int {
    identical(@shown_field(today), (old self).shown_field(today))
  }

  claim @units == chosen

  @units = chosen
}
