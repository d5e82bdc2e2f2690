import ./hourly { Sample, Season }

test "the driest strip is the one that's found hour by hour, or the last that ties with it" (
  sample: Sample,
  season: Season,
  delay: u8,
) {
  soil = season.applied_to(sample.model())
  start = soil.checked_on + delay % 12
  (left, driest) =
    (hourly.at_cutting(soil, start).map(it => it.water), driest_at_cutting(soil, start))
  expect left.min() == Int(driest.found.remaining) and not driest.has_set
  expect left.find_last_where(water => water == left.min()) == driest.strip
}
