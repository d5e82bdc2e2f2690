import test_tabs { css, role }
import ./helpers { enter, headline, open_with_cutting }

with test_tabs

test "the working counts one dry day, and the sets around Sundays off" {
  tab = open_with_cutting("07-05")
  enter(tab, "Dry days before it", "1")
  tab.click(role(:switch, "Sundays off"))
  expect headline(tab) == "Start by Tuesday, June 15"
  expect tab.texts(css("#step-12 .sum")) == ["Mon, Jul 5, 6 am − 1 dry day = Sun, Jul 4, 6 am"]
  expect tab.texts(css("#step-17 .sum"))
    == ["whole sets of 12 h from Tue, Jun 15 to Sun, Jul 4, 6 am, with Sundays off = 33 sets"]
  expect tab.texts(css("#step-18 .outcome")) == ["= strip 2"]
  expect tab.texts(css(".working .sum")).last()
    == "7.60 in + 5.28 in irrigation − 6.72 in crop use − 0.68 in drainage = 5.48 in"
}
