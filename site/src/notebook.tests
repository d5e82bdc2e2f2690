import random
import test_tabs { BrowserTab, open_tab, role }
import ./helpers { enter }
import ./link { altered, first_plan }

with test_tabs

type Act = enter | clear | undo | open

// A field that a tab has taken away, and the link's field that took its place, if one did.
data Owed { strips: Text, for_link: Text? = none }

// F8 goes to the newest notice's button.
fn undo(tab: BrowserTab) {
  tab.press("f8")
  tab.press("enter")
}

test "a field that's taken away can always be had back" {
  set_time_limit(120s)
  tabs = [open_tab("/"), open_tab("/")]
  enter(tabs[0], "Strips", "10")
  tabs[0].click("Back to the example")

  // Each field is known by its number of strips. These are the ones that each tab has taken away.
  var owed: List<List<Owed>> = [[Owed { strips: "10" }], []]
  var chance = random.new(each(1, 2))
  kinds = each(3, 4)  // That is without links, and with them.
  for number in 0..30 {
    (at, act) = (chance.below(2), Act.all[chance.below(kinds)])
    (tab, before) = (tabs[at], tabs[at].value("Strips"))
    var is_hers = before != "16"
    fresh = "{number + 17}"
    match act {
      :enter => enter(tab, "Strips", fresh)
      :open => {
        tab.visit("/#{altered(first_plan, "strips={fresh}")}")
        expect tab.value("Strips") == fresh
      }
      :clear if is_hers => tab.click("Back to the example")
      :undo if not owed[at].is_empty() => {
        undo(tab)
        newest = owed[at].pop() else panic("one is owed")
        expect tab.value("Strips") == newest.strips
        if newest.for_link == before { is_hers = false }
      }
      else => continue
    }

    if is_hers and act != :enter {
      owed[at].push(Owed { strips: before, for_link: if act == :open { fresh } else { none } })
    }

    expect tab.count(role(:button, "Undo")) == owed[at].size
  }
}
