import test_tabs { open_tab }
import ./helpers { enter, headline }

with test_tabs

test "two tabs don't lose each other's changes" {
  (first, second) = (open_tab("/"), open_tab("/"))
  second.type("Root depth", "3")
  enter(first, "Strips", "10")
  second.press("enter")
  expect headline(first) == "Start by Tuesday, March 9" and headline(second) == headline(first)
}

test "saved figures that are out of range give way to the example" {
  tab = open_tab("/")
  enter(tab, "Strips", "10")
  stored = tab.stored(:local, "settings") else ""
  expect stored.contains(`"strips":10`)
  tab.store(:local, "settings", stored.replace(`"strips":10`, `"strips":0`))
  tab.reload()
  expect tab.value("Strips") == "16"
}

test "a field that was saved before there were cuttings opens with none" {
  tab = open_tab("/")
  stored = `{"own_field":{"storage":1000,"fullness":95,"checked_on":20881,"root_depth":1219200,`
    + `"daily_use":6096,"allowance":55,"rate":8128,"efficiency":75,"set_hours":12,`
    + `"move_minutes":60,"strips":10,"sundays_off":false},"units":"us"}`
  tab.store(:local, "settings", stored)
  tab.reload()
  expect tab.value("Next cutting") == "" and tab.value("Dry days before it") == "4"
  expect headline(tab) == "Start by Saturday, March 13"
}
