// Which figures a result came from. That's read from the sums as they're printed, so what lights up
// can't disagree with them.
import ./step { Figure, Step }

pub type Glow = unlit | touched | source | earlier_source

// The touched figure, those in its own sum, and all that those came from in turn.
pub fn glows(steps: [Step], touched: Figure) -> Map<Figure, Glow> {
  var lit = Map<Figure, Glow>()
  lit[touched] = :touched

  // A sum only uses figures from above it, so one pass upward finds them all.
  for earlier in reverse steps {
    if not lit.has(earlier.outcome.figure) { continue }
    glow: Glow = if earlier.outcome.figure == touched { :source } else { :earlier_source }
    for term in earlier.terms() {
      if not lit.has(term.figure) { lit[term.figure] = glow }
    }
  }

  lit
}
