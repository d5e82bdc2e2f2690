// Which figure is being touched. Pointing lights one for the moment, and a press keeps it lit.
import ./lineage { Glow }
import ./notebook
import ./step { Figure }
import ./survey

var pointed: Figure? = none
pub var pinned: Figure? = none

live lit = if @pointed is some(figure) {
  lineage.glows(notebook.sums.steps, survey.tried, figure)
} else if @pinned is some(figure) {
  lineage.glows(notebook.sums.steps, survey.tried, figure)
} else {
  Map<Figure, Glow>()
}

pub fn glow(figure: Figure) -> Glow { @lit.get(figure) else :unlit }

pub fn point_at(figure: Figure?) { @pointed = figure }

pub fn toggle(figure: Figure) {
  @pinned = if @pinned == figure { none } else { figure }
}

pub fn clear() { (@pointed, @pinned) = (none, none) }
