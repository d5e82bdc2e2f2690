// One strip's account of its water. The root zone is a bucket: the sprinklers fill it, the crop
// empties it, and whatever doesn't fit drains away.

// A depth of water, in the very small unit that field.stet calls a drop.
pub type Water = Int where it >= 0

pub type Ledger {
  pub readonly capacity: Water,
  pub readonly starting: Water,
  pub readonly irrigation: Water = 0,
  pub readonly crop_use: Water = 0,
  pub readonly drainage: Water = 0,
  pub readonly remaining: Water,
}
  claim @starting + @irrigation - @crop_use - @drainage == @remaining
  claim @remaining <= @capacity

pub fn Ledger.new(capacity: Water, starting: Water) -> Ledger {
  require starting <= capacity

  Ledger { capacity, starting, remaining: starting }
}

// The crop takes what it wants, for as long as there's any left.
pub fn Ledger.grow(edit self, wanted: Water) {
  claim @crop_use == old @crop_use + min(wanted, old @remaining)
  claim @irrigation == old @irrigation and @drainage == old @drainage

  taken = min(wanted, @remaining)
  @crop_use += taken
  @remaining -= taken
}

pub fn Ledger.irrigate(edit self, water: Water) {
  claim @irrigation == old @irrigation + water and @crop_use == old @crop_use

  // Nothing drains from a soil that still has room.
  claim @drainage == old @drainage or @remaining == @capacity

  kept = min(water, @capacity - @remaining)
  @irrigation += water
  @drainage += water - kept
  @remaining += kept
}
