import test_tabs { BrowserTab, css, open_blank_tab, open_tab, role, wait }
import ./helpers { enter, headline, left_out, monday_morning, open_at, open_example }
import ./link { altered, exact_amounts, first_plan, metric_plan, rounded_plan }

with test_tabs

const site = "https://page.test/"

fn copy_link(tab: BrowserTab) -> Text {
  tab.click("Copy a link")
  tab.copied() else "nothing"
}

test "the example's link is copied, without any trial" {
  tab = open_example()
  if each(false, true) {
    tab.type("Try longer sets", "14")
    tab.click("I take Sundays off")
  }

  expect copy_link(tab) == "{site}#{first_plan}"
  expect tab.is_visible("Link copied.") and tab.count(role(:dialog)) == 0
}

test "a link keeps the page's address, apart from the step that she went to" {
  tab = open_example()
  tab.visit("/?farm=north#step-3")
  tab.type("Strips", "14")
  expect copy_link(tab) == "{site}?farm=north#{first_plan.replace("strips=16", "strips=14")}"
}

data RefusingCopier {}

RefusingCopier is Copier {
  fn write(self, text: Str) -> Copier.write { :refused }
}

test "a link that the browser won't copy is shown" with Copier = RefusingCopier {} {
  tab = open_example()
  tab.click("Copy a link")
  expect tab.value(css("dialog textarea")) == "{site}#{first_plan}"
  expect tab.is_focused(css("dialog textarea")) and not tab.is_visible("Link copied.")
  tab.click("Done")
  expect tab.count(role(:dialog)) == 0
}

const opened = "Opened a plan from a link."

// The page loads afresh, as it does when a link is pressed in a message.
fn follow(plan: Str, local_time: Str = monday_morning) -> BrowserTab {
  tab = open_at(local_time)
  tab.close()
  fresh = open_blank_tab()
  fresh.set_time_zone("America/Phoenix")
  fresh.visit("/#{plan}")
  fresh
}

fn with_14_strips() -> BrowserTab {
  tab = open_example()
  enter(tab, "Strips", "14")
  expect headline(tab) == "Start by Thursday, June 17"
  tab
}

fn has_14_strips(tab: BrowserTab) -> Bool {
  copy_link(tab) == "{site}#{altered(first_plan, "strips=14")}"
    and headline(tab) == "Start by Thursday, June 17"
}

fn undo_count(tab: BrowserTab) -> Int { tab.count(role(:button, "Undo")) }

test "a link keeps its soil check when it's opened on a later day, and leaves the address" {
  set_time_limit(120s)
  tab = follow(first_plan, local_time: "2027-06-09T05:00:00")
  expect tab.is_visible(opened) and undo_count(tab) == 0 and tab.address() == "/"
  for _ in 0..2 {
    expect headline(tab) == "Start by Wednesday, June 16"
    expect tab.value("Checked on") == "2027-06-07"
    tab.reload()
  }

  expect not tab.is_visible(opened)
}

test "README.md's example gives the headlines that it says, on any day" {
  set_time_limit(120s)
  tab = follow(first_plan, local_time: each("2027-03-02T12:00:00", "2028-01-08T12:00:00"))
  expect headline(tab) == "Start by Wednesday, June 16"
  expect tab.has_text(css(".reason"), "until Wed, Jun 23, 10 pm. The line needs 7 days 12 h")
  enter(tab, "Next cutting", "2027-06-25")
  expect headline(tab) == "Start by Sunday, June 13"
}

test "a link opens in its own units, and is copied as it came" {
  set_time_limit(120s)
  tab = follow(metric_plan)
  expect tab.attribute("Millimeters", "aria-pressed") == "true"
    and tab.value("Root depth") == "1.20"
  expect headline(tab) == "Start by Saturday, June 12"
  expect tab.is_visible("The water goes off on Tue, Jun 29, for the cutting on Fri, Jul 2.")
  expect copy_link(tab) == "{site}#{metric_plan}"
  tab.visit("/#{altered(altered(metric_plan, "cutting=none"), "sundays=work")}")
  expect headline(tab) == "Start by Sunday, June 13"
}

test "Undo brings back her figures and her units, each time that a link is pasted" {
  set_time_limit(120s)
  tab = with_14_strips()
  for _ in 0..2 {
    tab.visit("/#{metric_plan}")
    expect headline(tab) == "Start by Saturday, June 12" and tab.is_visible(opened)
    tab.click("Undo")
    expect has_14_strips(tab) and undo_count(tab) == 0
  }

  tab.reload()
  expect has_14_strips(tab)
}

test "a reload keeps what she changed after opening a link" {
  backward = altered(first_plan, "strips=12").split('&').list().reversed().join("&")
  tab = follow("{backward}&from=barn")
  expect headline(tab) == "Start by Friday, June 18"
  enter(tab, "Strips", "20")
  tab.reload()
  expect tab.value("Strips") == "20" and headline(tab) == "Start by Monday, June 14"
}

test "a bad link is refused by name and changes nothing, and its notice goes when it's mended" {
  set_time_limit(120s)
  tab = with_14_strips()
  saved = tab.stored(:local, "settings")
  for (plan, name) in [
    (altered(first_plan, "roots=11.00"), "roots"),
    (altered(first_plan, "use=0.244"), "use"),
    (altered(first_plan, "checked=2027-02-30"), "checked"),
    (altered(first_plan, "units=cm"), "units"),
    (altered(first_plan, "rate="), "rate"),
    ("{first_plan}&dry=4", "dry"),
    (first_plan.replace("&sundays=work", ""), "sundays"),
    (altered(altered(first_plan, "roots=11.00"), "strips=1"), "roots"),
    (altered(metric_plan, "strips=1"), "strips"),
  ] {
    tab.visit("/#{plan}")
    wait(20s)
    expect tab.is_visible("This link can't be opened: check {name}.")
    expect tab.count(css(".toast")) == 1 and tab.address() == "/#{plan}"
    expect has_14_strips(tab) and tab.stored(:local, "settings") == saved
  }

  tab.visit("/#{first_plan}")
  expect tab.is_visible(opened) and tab.count(css(".toast[data-kind=error]")) == 0
}

test "a cutting that's left out is opened and copied, and a link with none empties its box" {
  far = altered(first_plan, "cutting=2027-09-06")
  tab = follow(far)
  expect headline(tab) == "Start by Wednesday, June 16" and tab.is_visible(left_out)
  expect copy_link(tab) == "{site}#{far}"
  tab.visit("/#{first_plan}")
  expect tab.value("Next cutting") == "" and not tab.is_visible(left_out)
}

test "an address that names a step isn't a plan" {
  set_time_limit(120s)
  tab = with_14_strips()
  tab.resize(1280, 600)
  expect tab.bounding_box(css("#step-1")).y > 600.0
  tab.click("See the working.")
  expect tab.address() == "/#step-1" and 0.0 <= tab.bounding_box(css("#step-1")).y < 500.0
  tab.visit("/#step-3")
  for _ in 0..2 {
    expect tab.address() == "/#step-3" and tab.count(css(".toast")) == 0 and has_14_strips(tab)
    tab.reload()
  }
}

test "only the plan leaves the address, and Back doesn't open it again" {
  address = each("/?farm=north", `/?folder=a\b`)
  tab = open_tab(address)
  tab.visit("{address}#{first_plan}")
  expect tab.address() == address
  enter(tab, "Strips", "20")
  tab.back()
  tab.forward()
  expect tab.value("Strips") == "20"
}

test "there's no Undo if she had no figures of her own, or had the link's" {
  tab = open_example()
  if each(false, true) { enter(tab, "Strips", "12") }
  tab.click("Millimeters")
  tab.visit("/#{altered(first_plan, "strips=12")}")
  expect tab.is_visible(opened) and undo_count(tab) == 0 and tab.value("Root depth") == "4.00"
}

test "a link's figure replaces one of hers that only looks the same" {
  tab = open_example()
  enter(tab, "Root depth", "3")
  tab.click("Millimeters")
  expect headline(tab) == "Start by Saturday, June 12"
  tab.visit("/#{rounded_plan}")
  expect headline(tab) == "Start by Friday, June 11"
  tab.click("Undo")
  expect headline(tab) == "Start by Saturday, June 12"
}

test "a link opens whole over saved figures that can't be read" {
  tab = open_example()
  tab.store(:local, "settings", "\{")
  tab.visit("/#{metric_plan}")
  tab.reload()
  expect copy_link(tab) == "{site}#{metric_plan}"
}

test "a link in a background tab waits, so that she sees its Undo" {
  set_time_limit(120s)
  tab = with_14_strips()
  background = if each(true, false) { open_blank_tab() } else { open_tab("/") }
  background.hide()
  background.visit("/#{metric_plan}")
  wait(5m)
  expect has_14_strips(tab)
  background.show()
  expect headline(background) == "Start by Saturday, June 12"
  background.click("Undo")
  expect has_14_strips(tab)
}

test "a link's Undo doesn't lose figures that were entered since, here or in another tab" {
  set_time_limit(120s)
  (tab, other) = (with_14_strips(), open_tab("/"))
  tab.visit("/#{metric_plan}")
  enter(if each(true, false) { tab } else { other }, "Strips", "9")
  tab.click("Undo")
  expect has_14_strips(tab) and tab.is_visible("That replaced the figures you had.")
  tab.click("Undo")
  expect copy_link(other) == "{site}#{altered(metric_plan, "strips=9")}"
  tab.click("Undo")
  expect has_14_strips(other)
}

test "a link gives the date that she saw, even if her boxes round her figures" {
  set_time_limit(120s)
  (laptop, phone) = (open_example(), open_tab("/", browser: "phone"))
  enter(laptop, "Root depth", "3")
  laptop.click("Millimeters")
  sent = "{rounded_plan}&{exact_amounts}"
  expect copy_link(laptop) == "{site}#{sent}"
  for tab in [phone, laptop] {
    tab.visit("/#{sent}")
    expect headline(tab) == "Start by Saturday, June 12" and copy_link(tab).cut('#').1 == sent
    expect tab.is_visible(opened) and undo_count(tab) == 0
  }
}

test "a link with thousands of unknown names opens" {
  set_time_limit(120s)
  tab = open_example()
  tab.visit("/#{"a=1&".repeat(20_000)}{metric_plan}")
  expect headline(tab) == "Start by Saturday, June 12"
}

test "a trial stays when a link is opened, and doesn't get into the plan" {
  tab = open_example()
  tab.type("Try longer sets", "14")
  tab.visit("/#{metric_plan}")
  expect tab.value("Try longer sets") == "14" and copy_link(tab) == "{site}#{metric_plan}"
}
