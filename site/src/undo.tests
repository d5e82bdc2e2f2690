import random
import test_tabs { BrowserTab, open_tab, role }
import ./helpers { enter, headline, open_example }
import ./link { altered, first_plan }

with test_tabs

test "going back to the example can be undone" {
  tab = open_tab("/")
  expect tab.is_disabled("Back to the example")
  enter(tab, "Strips", "10")
  tab.click("Back to the example")
  expect tab.value("Strips") == "16"
  tab.click("Undo")
  expect tab.value("Strips") == "10"
}

test "Undo doesn't lose figures that were entered since, here or in another tab" {
  (tab, other) = (open_tab("/"), open_tab("/"))
  enter(tab, "Strips", "10")
  tab.click("Back to the example")
  enter(if each(true, false) { tab } else { other }, "Root depth", "3")
  tab.click("Undo")
  expect (tab.value("Strips"), tab.value("Root depth")) == ("10", "4.00")
  expect tab.is_visible("That replaced the figures you had.")
  tab.click("Undo")
  expect (other.value("Strips"), other.value("Root depth")) == ("16", "3.00")
}

test "clearing twice leaves a way back to the first figures" {
  tab = open_tab("/")
  for strips in ["10", "12"] {
    enter(tab, "Strips", strips)
    tab.click("Back to the example")
  }

  expect tab.count(role(:button, "Undo")) == 2
}

fn shows(tab: BrowserTab, units: Str) -> Bool { tab.attribute(units, "aria-pressed") == "true" }

test "going back to the example leaves her units alone, and so does its Undo" {
  tab = open_example()
  tab.click("Millimeters")
  enter(tab, "Strips", "10")
  tab.click("Back to the example")
  expect shows(tab, "Millimeters")
  tab.click("Inches")
  tab.click("Undo")
  expect tab.value("Strips") == "10" and shows(tab, "Inches")
  expect headline(tab) == "Start by Saturday, June 19"
}

test "a link sets her units, and its Undo brings them back" {
  tab = open_example()
  tab.click("Millimeters")
  enter(tab, "Strips", "10")
  tab.visit("/#{first_plan}")
  expect shows(tab, "Inches") and headline(tab) == "Start by Wednesday, June 16"
  tab.click("Undo")
  expect tab.value("Strips") == "10" and shows(tab, "Millimeters")
}

test "if she has entered the same figures again, only the example's Undo is offered once more" {
  is_link = each(false, true)
  tab = open_example()
  enter(tab, "Strips", "10")
  if is_link { tab.visit("/#{first_plan}") } else { tab.click("Back to the example") }
  enter(tab, "Strips", "10")
  tab.click("Undo")
  expect tab.is_visible("That replaced the figures you had.") == not is_link
}

type Act = enter | clear | undo | open

// A field that a tab has taken away, and the link's field that took its place, if one did.
data Owed { strips: Text, for_link: Text? = none }

// F8 goes to the newest notice's button.
fn undo(tab: BrowserTab) {
  tab.press("f8")
  tab.press("enter")
}

test "a field that's taken away can always be had back" {
  set_time_limit(120s)
  tabs = [open_tab("/"), open_tab("/")]
  enter(tabs[0], "Strips", "10")
  tabs[0].click("Back to the example")

  // Each field is known by its number of strips. These are the ones that each tab has taken away.
  var owed: List<List<Owed>> = [[Owed { strips: "10" }], []]
  var chance = random.new(each(1, 2))
  kinds = each(3, 4)  // That is without links, and with them.
  for number in 0..30 {
    (at, act) = (chance.below(2), Act.all[chance.below(kinds)])
    (tab, before) = (tabs[at], tabs[at].value("Strips"))
    var is_hers = before != "16"
    fresh = "{number + 17}"
    match act {
      :enter => enter(tab, "Strips", fresh)
      :open => {
        tab.visit("/#{altered(first_plan, "strips={fresh}")}")
        expect tab.value("Strips") == fresh
      }
      :clear if is_hers => tab.click("Back to the example")
      :undo if not owed[at].is_empty() => {
        undo(tab)
        newest = owed[at].pop() else panic("one is owed")
        expect tab.value("Strips") == newest.strips
        if newest.for_link == before { is_hers = false }
      }
      else => continue
    }

    if is_hers and act != :enter {
      owed[at].push(Owed { strips: before, for_link: if act == :open { fresh } else { none } })
    }

    expect tab.count(role(:button, "Undo")) == owed[at].size
  }
}
