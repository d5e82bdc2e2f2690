// What the page remembers between visits.
import json { Json }
import ./field { Field, Input }
import ./units { Units }

// Until the grower changes something, she has no field of her own, and sees the example.
pub data Settings { own_field: Field? = none, units: Units = :us }
pub Settings is Json

pub fn Settings.shown_field(self, today: Int) -> Field { @own_field else field.example(today) }

pub fn Settings.set(edit self, today: Int, input: Input, amount: Int?) {
  require amount is not none or input == :cutting

  spec before = (old self).shown_field(today)
  spec wanted = before.changed(input, amount)
  spec scale = (old @units).scale(input)

  // A figure changes just when she can see that it has.
  claim if wanted.get(input).map(it => scale.ticks(it))
      == before.get(input).map(it => scale.ticks(it)) {
    identical(self, old self)
  } else {
    @own_field == wanted and @units == old @units
  }

  (current, shown_as) = (@shown_field(today), @units.scale(input))
  changed = current.changed(input, amount)
  (from, to) = (current.get(input), changed.get(input))
  if to.map(it => shown_as.ticks(it)) == from.map(it => shown_as.ticks(it)) { return }
  @own_field = changed
}

pub fn Settings.set_sundays_off(edit self, today: Int, sundays_off: Bool) {
  claim @own_field is some(hers) and hers.sundays_off == sundays_off
  claim every input: Input {
    @shown_field(today).get(input) == (old self).shown_field(today).get(input)
  }

  claim @units == old @units

  @own_field = Field { ..@shown_field(today), sundays_off }
}

// Gives one input what it had when her own field was `earlier`.
pub fn Settings.put_back(edit self, today: Int, input: Input, earlier: Field?) {
  spec wanted = earlier else field.example(today)
  claim @shown_field(today).get(input) == wanted.get(input)

  // Whatever else has changed meanwhile, as in another tab, is kept.
  claim agree_apart_from(input, @shown_field(today), (old self).shown_field(today))
  claim @units == old @units

  // If nothing else has, her field is exactly as it was, and the example is the example again.
  claim if agree_apart_from(input, (old self).shown_field(today), wanted) { @own_field == earlier }

  before = earlier else field.example(today)
  restored = @shown_field(today).changed(input, before.get(input))
  @own_field = if restored == before { earlier } else { restored }
}

spec fn agree_apart_from(input: Input, one: Field, another: Field) -> Bool {
  one.sundays_off == another.sundays_off
    and every other: Input { other == input or one.get(other) == another.get(other) }
}

pub fn Settings.switch_units(edit self, chosen: Units) {
  // The date is worked out from the field alone, so this leaves it as it was.
  claim every today: Int {
    identical(@shown_field(today), (old self).shown_field(today))
  }

  claim @units == chosen

  @units = chosen
}

// What takes the place of all of her figures at once. "Back to the example" leaves her units alone,
// and a link doesn't. The way back from either is another of the same kind.
pub type Replacement = figures(own_field: Field?) | figures_and_units(Settings)

pub fn Replacement.own_field(self) -> Field? {
  match self {
    :figures(own_field) => own_field
    :figures_and_units(settings) => settings.own_field
  }
}

// Returns the way back, if she's to be offered one.
pub fn Settings.replace(edit self, wanted: Replacement) -> Replacement? {
  claim @own_field == wanted.own_field()
  claim @units == if wanted is :figures_and_units(given) { given.units } else { old @units }

  // Her own figures are never lost: they're still there, or the way back has them.
  claim if (old self).own_field is some(hers) and @own_field != hers {
    if wanted is :figures(_) {
      result == some(:figures(hers))
    } else {
      result == some(:figures_and_units(old self))
    }
  }

  match wanted {
    :figures(own_field) => :figures(try @replace_figures(own_field))
    :figures_and_units(settings) => :figures_and_units(try @replace_with(settings))
  }
}

// Returns the figures of her own that she had, even if the new ones are the same.
fn Settings.replace_figures(edit self, wanted: Field?) -> Field? {
  claim @own_field == wanted and @units == old @units
  claim result == old @own_field

  replace(edit @own_field, wanted)
}

// Returns the way back to her own figures, if that lost them.
fn Settings.replace_with(edit self, wanted: Settings) -> Settings? {
  // Nothing is left of what was there, however alike the two look.
  claim self == wanted

  // Her own figures are either still there, or in the way back, along with her units.
  claim if (old self).own_field is some(hers) { @own_field == hers or result == old self }
  claim if (old self).own_field is none or (old self).own_field == @own_field { result is none }

  before = replace(edit self, wanted)
  if before.own_field is none or before.own_field == wanted.own_field { none } else { before }
}
