import test_tabs { css, open_tab }

with test_tabs

test "the page opens on the example's date, with its working" {
  tab = open_tab("/")
  expect tab.texts(css(".verdict")) == ["Start by Wednesday, March 10 at 6 am, 9 days from now"]
  expect tab.texts(css(".reason")) == [
    "The last strip has water for 16 days 16 h, until Wed, Mar 17, 10 pm. "
      + "The line needs 7 days 12 h to get there. See the working.",
  ]
  expect tab.count(css(".working li")) == 15 and tab.count(css(".fails")) == 0
  expect tab.texts(css("#step-5"))
    == ["5 The hay takes this long to use it. 4.00 in ÷ 0.24 in/day = 16 days 16 h"]
}
