// The two changes that replace all of her figures, and the Undo that follows each.
import widgets/toasts
import ./field { Field }
import ./link { Plan }
import ./notebook
import ./settings { Replacement, Settings }
import ./typed_date

pub fn show_example() {
  way_back = replace_figures(:figures(none)) else return
  offer_undo("Your figures were cleared.", way_back, none)
}

pub fn open_plan(plan: Plan) {
  opened = Settings { own_field: plan.entered, units: plan.shown_in }
  notice = "Opened a plan from a link."
  way_back = replace_figures(:figures_and_units(opened)) else return toasts.show(notice)
  offer_undo(notice, way_back, plan.entered)
}

// `put_there` is the link's field, or none for the example.
action offer_undo(first_notice: Text, first_way_back: Replacement, put_there: Field?) {
  overlap if running

  var notice = first_notice, way_back = first_way_back
  while await toasts.show_with_button(notice, "Undo") {
    way_back = replace_figures(way_back) else return
    if way_back.own_field() == put_there { return }

    // She had entered other figures before she pressed Undo, so it can be undone in its turn.
    notice = "That replaced the figures you had."
  }
}

// A date that she's typing goes with the old figures, and so does a date's refusal.
fn replace_figures(wanted: Replacement) -> Replacement? {
  typed_date.forget_all()
  notebook.replace_figures(wanted)
}
