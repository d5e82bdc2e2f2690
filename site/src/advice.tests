import ./field { Field, june_monday }

const june = field.example(june_monday)

// This is at 3 pm, so many days after the soil check.
fn said(entered: Field, days_later: Int, is_example: Bool = false) -> List<Sentence> {
  now = Now(((june_monday + days_later) * 24 + 15) * 60)
  sentences(entered.model(), planner.decide(entered.model()), now, is_example)
}

test "with no cutting, the last sentence follows the clock" {
  expect said(june, 0, is_example: true) == [:water_lasts, :trip, :example]
  expect said(june, 8) == [:water_lasts, :trip]
  expect said(june, 9) == [:water_lasts, :trip, :start_now]
  expect said(june, 10) == [:water_lasts, :trip, :check_again]
}

test "under each verdict, the advice goes on the day after the cutting" {
  early = field.cut(june, 28)
  expect said(early, 28)
    == [:water_off, :check_after_cutting, :water_lasts, :trip, :starts_sooner, :check_again]
  expect said(early, 29) == [:cutting_gone_by, :water_off, :water_lasts, :trip, :starts_sooner]

  unwatered = field.cut(june, 13)
  expect said(unwatered, 13) == [:check_after_cutting, :water_lasts]
  expect said(unwatered, 14) == [:cutting_gone_by, :water_lasts]

  too_dry = Field { ..early, fullness: 60 }
  expect said(too_dry, 28) == [:failing_step, :remedies]
  expect said(too_dry, 29) == [:cutting_gone_by, :failing_step]
}
