import test_tabs { css, open_tab, role, wait }
import ./helpers { enter, headline, open_at, open_example, open_with_cutting }
import ./hourly { Season }

with test_tabs

test "a slow line is offered the smallest changes that work" {
  tab = open_tab("/")
  enter(tab, "Sprinkler rate", "0.23")

  // 0.23 × 13 × 75% is 2.2425 in against 2.24 used, and 1.8975 in is enough for 15 strips.
  expect tab.texts(css(".remedies button"))
    == ["Move every 14 h", "Sprinkle at 0.24 in/h", "Water only 15 strips"]
  tab.click("Move every 14 h")
  expect headline(tab) == "Start by Monday, March 8"
}

test "each button sets the figure that it names, in millimeters too" {
  (button, label, figure) = each(
    ("Sprinkle at 6.0 mm/h", "Sprinkler rate", "6.0"),
    ("Water only 15 strips", "Strips", "15"),
  )
  tab = open_tab("/")
  enter(tab, "Sprinkler rate", "0.23")
  tab.click("Millimeters")

  // A round uses 48.768 mm, and 5.9 × 11 × 75% is only 48.675.
  tab.click(button)
  expect tab.value(label) == figure and headline(tab) == "Start by Wednesday, March 10"
}

test "working on Sundays is offered if that's enough" {
  tab = open_tab("/")
  enter(tab, "Sprinkler rate", "0.25")
  tab.click(role(:switch, "Sundays off"))
  tab.click("Work on Sundays")
  expect headline(tab) == "Start by Wednesday, March 10"
}

test "a late check calls for shorter sets, and nothing saves a field that's already stressed" {
  tab = open_at("2027-03-01T05:00:00")
  enter(tab, "Soil moisture", "60")
  expect tab.texts(css(".remedies button")) == ["Move every 8 h", "Water only 11 strips"]
  enter(tab, "Soil moisture", "40")
  expect tab.texts(css(".remedies"))
    == ["No one change to the line would be enough. Start as soon as you can."]
}

test "a line that only less waste or a quicker move would save isn't told that nothing would" {
  tab = open_at("2027-03-01T05:00:00")
  for (label, text) in [
    ("Soil moisture", "49"),
    ("Daily crop use", "0.6"),
    ("Sprinkler rate", "0.45"),
    ("Reaches the soil", "30"),
    ("Hours between moves", "3"),
    ("Water off for a move", "120"),
    ("Strips", "5"),
  ] {
    enter(tab, label, text)
  }

  // A round uses 0.375 in. That takes 83.3% of an hour's water, or 167 minutes at 30%.
  expect tab.texts(css(".remedies button")) == ["Get 84% to the soil", "Make each move in 10 min"]
  tab.click("Get 84% to the soil")
  expect headline(tab) == "Start by Monday, March 1"
}

test "nor is a line that only working on Sundays would save" {
  tab = open_tab("/")

  // The soil is checked on a Sunday, and has eight hours' water.
  enter(tab, "Checked on", "2027-03-07")
  enter(tab, "Soil moisture", "46")
  enter(tab, "Hours between moves", "6")
  enter(tab, "Strips", "2")
  tab.click(role(:switch, "Sundays off"))
  expect tab.texts(css(".remedies")) == ["Any one of these would do: Work on Sundays"]
}

test "two days after the soil check, the changes that are offered would still do" {
  tab = open_at("2027-03-01T05:00:00")
  enter(tab, "Checked on", "2027-02-27")
  enter(tab, "Soil moisture", "60")

  // Of its five days' water, the last strip has 72 hours' left.
  expect tab.texts(css(".remedies button")) == ["Move every 4 h", "Water only 7 strips"]
  tab.click("Move every 4 h")
  expect tab.texts(css(".verdict")) == ["Start by Monday, March 1 at 6 am today"]
}

test "the rate that's offered, or that a key moves to, isn't the one that's already showing" {
  tab = open_tab("/")
  enter(tab, "Sprinkler rate", "0.25")
  enter(tab, "Reaches the soil", "69")
  enter(tab, "Water off for a move", "55")
  tab.click("Millimeters")

  // Her rate is 6.35 mm/h, and a round needs 6.38.
  expect tab.value("Sprinkler rate") == "6.4"
  if each(true, false) {
    tab.click("Sprinkle at 6.5 mm/h")
  } else {
    tab.press_in("Drag sprinkler rate", "right")
  }

  expect tab.value("Sprinkler rate") == "6.5" and headline(tab) == "Start by Wednesday, March 10"
}

test "fewer dry days are offered last, and each offer is safe from her next start" {
  tab = open_example()
  enter(tab, "Root depth", "2.5")
  expect headline(tab) == "Start by Wednesday, June 9"
  enter(tab, "Next cutting", "2027-07-05")
  expect headline(tab) == "The line can't keep up"
  expect tab.is_visible("See step 15.") and tab.texts(css(".fails .step-number")) == ["15"]
  expect tab.texts(css(".remedies button"))
    == ["Move every 10 h", "Water only 14 strips", "Leave only 3 dry days"]
  if each(true, false) {
    tab.click("Leave only 3 dry days")
    expect headline(tab) == "Start by Wednesday, June 9"
  } else {
    wait(10h)
    expect tab.texts(css(".remedies button"))[0] == "Move every 11 h"
    tab.click("Move every 11 h")
    expect tab.texts(css(".reason .danger")) == ["Don't start on: Mon, Jun 7."]
  }
}

test "the last dry days are offered in their own words" {
  (allowance, label) =
    each((49, "Leave only 2 dry days"), (45, "Leave only 1 dry day"), (40, "Leave no dry days"))

  // A full soil has 5 in, and strip 1 goes unwatered for 8 days besides the dry ones.
  shallow = Field {
    ..field.example(field.june_monday),
    root_depth: field.foot * 5 / 2,
    fullness: 100,
    allowance,
  }

  expect find(field.cut(shallow, 28), Now(field.june_monday * 24 * 60), :us).last()?.label == label
}

test "she isn't told to start once there's no time for a set" {
  tab = open_with_cutting("06-12")
  enter(tab, "Soil moisture", "40")
  expect tab.has_text(css(".remedies"), "Start as soon as you can.")
  wait(2h)
  expect tab.texts(css(".remedies")) == [
    "No one change to the line would be enough. There's no time for a set before the water goes off.",
  ]
}

type Allowance = Int where 20 <= it <= 60

test "with a cutting, the offers are the nearest that last hour by hour" (
  season: Season,
  allowance: Allowance,
  sundays_off: Bool,
  is_late: Bool,
) {
  set_time_limit(120s)
  plan = Field {
    ..field.example(field.june_monday),
    allowance,
    sundays_off,
    dry_days: season.dry_days,
  }

  entered = field.cut(plan, season.days)
  if planner.decide(entered.model()) is not :cannot_keep_up { return }
  start = if is_late { field.june_monday + 1 } else { field.june_monday }
  var expected = List<(Input, Int)>()
  for (input, step) in [
    (Input.set_hours, -1),
    (Input.set_hours, 1),
    (Input.rate, 254),
    (Input.strips, -1),
    (Input.dry_days, -1),
  ] {
    var amount = entered.amount(input) + step
    while input.allows(amount)
        and hourly.at_cutting(entered.changed(input, amount).model(), start)
          .any(it => it.was_short) {
      amount += step
    }

    if input.allows(amount) { expected.push((input, amount)) }
  }

  expect find(entered, Now(start * 24 * 60), :us).map(it => (it.input, it.amount)) == expected
}
