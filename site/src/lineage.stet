// Which figures a result came from. For the working, that's read from the sums as they're printed,
// so what lights up can't disagree with them.
import ./step { Figure, Step }
import ./trial { Trial }

pub type Glow = unlit | touched | source | earlier_source

data Link { outcome: Figure, sources: List<Figure> }

// These are for the figures under the gauges.
const strip_links: List<Link> = [
  Link { outcome: :arrival, sources: [:start, :input(:set_hours), :input(:strips), :sundays_off] },
  Link { outcome: :irrigation, sources: [:set_water] },
  Link { outcome: :crop_use, sources: [:input(:daily_use), :input(:checked_on), :arrival] },
  Link { outcome: :drainage, sources: [:capacity, :starting_water, :irrigation, :crop_use] },
  Link { outcome: :remaining, sources: [:starting_water, :irrigation, :crop_use, :drainage] },
]

// The touched figure, those in its own sum, and all that those came from in turn.
pub fn glows(steps: [Step], tried: Trial, touched: Figure) -> Map<Figure, Glow> {
  var lit = Map<Figure, Glow>()
  lit[touched] = :touched

  // A sum only uses figures from before it, so one pass backward finds them all.
  links = steps.map(link_for) + strip_links
  for link in reverse links {
    if not lit.has(link.outcome) { continue }
    glow: Glow = if link.outcome == touched { :source } else { :earlier_source }
    for figure in link.sources {
      if not lit.has(figure) { lit[figure] = glow }
    }
  }

  lit
}

fn link_for(sum: Step) -> Link {
  Link { outcome: sum.outcome.figure, sources: sum.terms().map(term => term.figure) }
}
