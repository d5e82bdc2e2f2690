// What the page tests share: ways to open the page, to act on it and to read it back.
import test_tabs { BrowserTab, css, open_blank_tab, role, wait }
import time

// 5 am on the day that's `field.june_monday`.
pub const monday_morning = "2027-06-07T05:00:00"

pub const left_out = "Left out: a cutting must be 1 to 90 days after the soil check."

// Opens the page when the device's clock reads, say, "2027-06-07T23:00:00". It's seven hours behind
// UTC, so a page that went by UTC would fail. A plain `open_tab` opens at 9 am on March 1.
pub fn open_at(local_time: Str) -> BrowserTab {
  tab = open_blank_tab()
  tab.set_time_zone("America/Phoenix")
  wait((time.parse("{local_time}-07:00") else panic("that isn't a time")) - Clock.now())
  tab.visit("/")
  tab
}

pub fn open_example() -> BrowserTab { open_at(monday_morning) }

// The example, with a cutting on a day such as "07-05".
pub fn open_with_cutting(day: Str) -> BrowserTab {
  tab = open_example()
  enter(tab, "Next cutting", "2027-{day}")
  tab
}

pub fn enter(tab: BrowserTab, label: Str, text: Str) {
  tab.type(role(:field, label), text)
  tab.press("enter")
}

pub type Hand = mouse | finger

// Where she pressed, in the window.
pub data Press { hand: Hand, x: F64, y: F64 }

pub fn press(tab: BrowserTab, hand: Hand, target: Str, x: F64 = 10.0) -> Press {
  tab.point_at(target, x, 10.0)
  box = tab.bounding_box(target)
  if hand == :mouse { tab.pointer_down() } else { tab.finger_down(target, x, 10.0) }
  Press { hand, x: box.x + x, y: box.y + 10.0 }
}

// What was pressed may have gone, so this goes by the headline, which is always in sight.
pub fn Press.move(self, tab: BrowserTab, right: F64, down: F64 = 0.0) {
  (verdict, origin) = (css(".verdict"), tab.bounding_box(css(".verdict")))
  (x, y) = (@x + right - origin.x, @y + down - origin.y)
  if @hand == :mouse { tab.point_at(verdict, x, y) } else { tab.finger_move(verdict, x, y) }
}

pub fn Press.let_go(self, tab: BrowserTab) {
  if @hand == :mouse { tab.pointer_up() } else { tab.finger_up() }
}

pub fn headline(tab: BrowserTab) -> Text { tab.texts(css(".verdict h2")).join("") }

pub fn messages(tab: BrowserTab) -> List<Text> { tab.texts(role(:alert)) }

// The percentage in an element's style.
pub fn level(tab: BrowserTab, selector: Str) -> F64? {
  style = try tab.attribute(css(selector), "style")
  (_, after) = style.cut(':')
  (try after).cut('%').0.trim().to_float()
}

pub fn step_name(tab: BrowserTab) -> Text { tab.texts(css(".rounds > span")).join("") }

pub fn missed_strips(tab: BrowserTab) -> List<Int> {
  days = tab.texts(css(".gauge .day"))
  List.filled_by(days.size, at => at + 1).filter(strip => days[strip - 1] == "No set")
}
