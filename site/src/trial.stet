// A change that's tried on the gauges while the plan, and its start day, stay as they were.
import ./field { Field, Input }

pub data Trial { hours_longer: Int = 0, sundays_off: Bool = false, days_later: Int = 0 }

pub fn Trial.applied_to(self, plan: Field) -> Field {
  // It changes what she's trying, and nothing else.
  claim result == Field { ..plan, set_hours: result.set_hours, sundays_off: result.sundays_off }
  claim result.sundays_off == (plan.sundays_off or @sundays_off)
  spec hours = plan.set_hours + @hours_longer
  claim if @hours_longer >= 0 { result.set_hours == min(hours, Input.set_hours.most) }

  longer = plan.changed(:set_hours, plan.set_hours + @hours_longer)
  Field { ..longer, sundays_off: plan.sundays_off or @sundays_off }
}

// The line can't start before the soil was checked, or on a Sunday off.
pub fn Trial.start(self, plan: Field, planned: Int) -> Int {
  claim result >= plan.checked_on
  spec wanted = max(planned + @days_later, plan.checked_on)
  spec is_day_off = (plan.sundays_off or @sundays_off) and wanted.floor_mod(7) == 6
  claim result == if is_day_off { wanted + 1 } else { wanted }

  day = max(planned + @days_later, plan.checked_on)
  if @applied_to(plan).model().line.works_on(day) { day } else { day + 1 }
}
