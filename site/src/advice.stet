// Which sentences she gets under the headline. answer.stet has their words.
import ./model { Model }
import ./now { Now }
import ./planner { Verdict }

// Advice is whatever tells her to check the soil, start the line or change it.
pub table Sentence    | is_advice: Bool {
  cutting_gone_by     | false
  failing_step        | false
  remedies            | true
  days_to_avoid       | true
  water_off           | false
  check_after_cutting | true
  water_lasts         | false
  trip                | false
  starts_sooner       | false
  example             | false
  check_again         | true
  start_now           | true
}

// `verdict` is the one for `soil`.
pub fn sentences(soil: Model, verdict: Verdict, now: Now, is_example: Bool) -> List<Sentence> {
  usual = usual_sentences(soil, verdict, now, is_example)

  // The warning that the cutting has gone by replaces all other advice.
  if soil.cutting is some(cutting) and cutting.day < now.today {
    return [Sentence.cutting_gone_by] + usual.filter(it => not it.is_advice)
  }

  usual
}

fn usual_sentences(soil: Model, verdict: Verdict, now: Now, is_example: Bool) -> List<Sentence> {
  match verdict {
    :cannot_keep_up => [:failing_step, :remedies]
    :needs_no_water => [:check_after_cutting, :water_lasts]
    :start(day, bad_days) => {
      var said = List<Sentence>()
      if not bad_days.is_empty() { said.push(:days_to_avoid) }
      if soil.cutting is not none { said.extend([:water_off, :check_after_cutting]) }
      said.extend([:water_lasts, :trip])

      // Those two only lead back to the day that gets the last strip its first set in time. If a
      // later round or the cutting has brought the date forward, they wouldn't add up to it.
      if day < planner.count_back(soil).last_day { said.push(:starts_sooner) }

      if is_example {
        said.push(:example)
      } else if day < now.today {
        said.push(:check_again)
      } else if now.has_gone(day) {
        said.push(:start_now)
      }

      said
    }
  }
}
