// Which figures a result came from. For the working, that's read from the sums as they're printed,
// so what lights up can't disagree with them.
import ./step { Figure, Step }
import ./trial { Trial }

pub type Glow = unlit | touched | source | earlier_source

data Derivation { outcome: Figure, sources: List<Figure> }

// These are for the figures under the gauges.
fn strip_derivations(
  steps: [Step],
  tried: Trial,
  has_run_dry: Bool,
  has_set: Bool,
) -> List<Derivation> {
  has_date = steps.all(it => it.problem is none)
  var timetable: List<Figure> = [:input(:set_hours), :input(:strips), :sundays_off]
  timetable.push(if has_date { :start } else { :input(:checked_on) })
  if tried.hours_longer != 0 { timetable.push(:tried_hours) }
  if tried.days_later != 0 { timetable.push(:tried_start) }
  if tried.sundays_off { timetable.push(:tried_sundays) }

  // A longer set isn't the one in the working.
  var set: List<Figure> = if tried.hours_longer == 0 {
    [:set_water]
  } else {
    [:input(:rate), :input(:set_hours), :tried_hours, :input(:move_minutes), :input(:efficiency)]
  }

  // By the cutting, a strip has had the sets that there was time for, or none if it needed none.
  if steps.any(it => it.outcome.figure == :unwatered_margin) {
    set = [:unwatered_margin]
  } else if not has_set {
    set += timetable + [:water_off]
  }

  // On a strip that has run dry, the hay used only what there was.
  var use: List<Figure> = [
    :input(:daily_use),
    :input(:checked_on),
    if has_set { :arrival } else { :cut_at },
  ]
  if has_run_dry { use.extend([:capacity, :starting_water, :irrigation]) }

  [
    Derivation { outcome: :arrival, sources: timetable },
    Derivation { outcome: :irrigation, sources: set },
    Derivation { outcome: :crop_use, sources: use },
    Derivation {
      outcome: :drainage,
      sources: [:capacity, :starting_water, :irrigation, :crop_use],
    },
    Derivation {
      outcome: :remaining,
      sources: [:starting_water, :irrigation, :crop_use, :drainage],
    },
  ]
}

// The touched figure, those in its own sum, and all that those came from in turn.
pub fn glows(
  steps: [Step],
  tried: Trial,
  has_run_dry: Bool,
  has_set: Bool,
  touched: Figure,
) -> Map<Figure, Glow> {
  var lit = Map<Figure, Glow>()
  lit[touched] = :touched

  // A sum only uses figures from before it, so one pass backward finds them all.
  derivations = steps.map(derivation_of) + strip_derivations(steps, tried, has_run_dry, has_set)
  for derivation in reverse derivations {
    if not lit.has(derivation.outcome) { continue }
    glow: Glow = if derivation.outcome == touched { :source } else { :earlier_source }
    for figure in derivation.sources {
      if not lit.has(figure) { lit[figure] = glow }
    }
  }

  lit
}

fn derivation_of(sum: Step) -> Derivation {
  Derivation { outcome: sum.outcome.figure, sources: sum.terms().map(term => term.figure) }
}
