// What the page remembers between visits.
import json { Json }
import ./field { Field }
import ./units { Units }

// Until the grower changes something, she has no field of her own, and sees the example.
pub data Settings { own_field: Field? = none, units: Units = :us }
pub Settings is Json

pub fn Settings.shown_field(self, today: Int) -> Field { @own_field else field.example(today) }

pub fn Settings.switch_units(edit self, chosen: Units) {
  // The date is worked out from the field alone, so this leaves it as it was.
  claim every today: Int {
    identical(@shown_field(today), (old self).shown_field(today))
  }

  claim @units == chosen

  @units = chosen
}
