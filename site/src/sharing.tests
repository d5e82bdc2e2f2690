import test_tabs { BrowserTab, css, role }
import ./inputs { open_at }
import ./link { first_plan }

with test_tabs

const site = "https://page.test/"
const monday_morning = "2027-06-07T05:00:00"

fn copy_link(tab: BrowserTab) -> Text {
  tab.click("Copy a link")
  tab.copied() else "nothing"
}

test "the example's link is copied, without any trial" {
  tab = open_at(monday_morning)
  if each(false, true) {
    tab.type("Try longer sets", "14")
    tab.click("I take Sundays off")
  }

  expect copy_link(tab) == "{site}#{first_plan}"
  expect tab.is_visible("Link copied.") and tab.count(role(:dialog)) == 0
}

test "a link keeps the page's address, apart from the step that she went to" {
  tab = open_at(monday_morning)
  tab.visit("/?farm=north#step-3")
  tab.type("Strips", "14")
  expect copy_link(tab) == "{site}?farm=north#{first_plan.replace("strips=16", "strips=14")}"
}

data RefusingCopier {}

RefusingCopier is Copier {
  fn write(self, text: Str) -> Copier.write { :refused }
}

test "a link that the browser won't copy is shown" with Copier = RefusingCopier {} {
  tab = open_at(monday_morning)
  tab.click("Copy a link")
  expect tab.value(css("dialog textarea")) == "{site}#{first_plan}"
  expect tab.is_focused(css("dialog textarea")) and not tab.is_visible("Link copied.")
  tab.click("Done")
  expect tab.count(role(:dialog)) == 0
}
