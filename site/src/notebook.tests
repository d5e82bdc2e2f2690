import random
import test_tabs { BrowserTab, open_tab, role }
import ./inputs { enter }

with test_tabs

type Act = enter | clear | undo

// F8 goes to the newest notice's button.
fn undo(tab: BrowserTab) {
  tab.press("f8")
  tab.press("enter")
}

test "a field that's taken away can always be had back" {
  set_time_limit(120s)
  tabs = [open_tab("/"), open_tab("/")]
  enter(tabs[0], "Strips", "10")
  tabs[0].click("Back to the example")

  // Each field is known by its number of strips. These are the ones that each tab has taken away.
  var owed: List<List<Text>> = [["10"], []]
  var chance = random.new(each(1, 2))
  for number in 0..30 {
    (at, act) = (chance.below(2), Act.all[chance.below(3)])
    (tab, before) = (tabs[at], tabs[at].value("Strips"))
    is_hers = before != "16"
    match act {
      :enter => enter(tab, "Strips", "{number + 17}")
      :clear if is_hers => tab.click("Back to the example")
      :undo if not owed[at].is_empty() => {
        undo(tab)
        expect tab.value("Strips") == owed[at].pop()
      }
      else => continue
    }

    if is_hers and act != :enter { owed[at].push(before) }
    expect tab.count(role(:button, "Undo")) == owed[at].size
  }
}
