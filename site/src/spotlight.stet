// Which figure is being touched. Pointing lights one for the moment, and a press keeps it lit.
import ./lineage { Glow }
import ./notebook
import ./step { Figure }
import ./survey

var pointed: Figure? = none
pub var pinned: Figure? = none

live touched = if @pointed is none { @pinned } else { @pointed }

live lit = if @touched is some(figure) {
  lineage.glows(
    notebook.sums.steps,
    survey.tried,
    survey.chosen.has_run_dry(survey.soil),
    survey.chosen.has_set,
    figure,
  )
} else {
  Map<Figure, Glow>()
}

pub fn glow(figure: Figure) -> Glow { @lit.get(figure) else :unlit }

pub fn point_at(figure: Figure?) { @pointed = figure }

pub fn toggle(figure: Figure) {
  @pinned = if @pinned == figure { none } else { figure }
}

pub fn clear() { (@pointed, @pinned) = (none, none) }
