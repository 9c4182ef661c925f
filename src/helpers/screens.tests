// Working the page, and reading back what it shows.
import test_tabs { BrowserTab, css }
import ./accounts { address_of }

pub fn sign_in_by_form(tab: BrowserTab, name: Str, password: Str) {
  tab.type("Email", address_of(name))
  tab.type("Password", password)
  tab.click("Sign in")
}

// ## A garment's steps

// `step` is as in "Cut, Dress".
pub fn log_minutes(tab: BrowserTab, step: Str, minutes: Str) {
  tab.click("Log minutes on {step}")
  tab.type("Minutes just sewn", minutes)
  tab.click("Log it")
}

// Moves the step in this row up by one, with the keyboard.
pub fn move_up(tab: BrowserTab, row: Int) {
  tab.focus(css(".editable-steps > li:nth-of-type({row}) > button"))
  for key in ["space", "up", "space"] { tab.press(key) }
}

pub fn ask_to_remove(tab: BrowserTab) {
  tab.click("More for this garment")
  tab.click("Remove this garment")
}

// ## The Plan and the Schedule

pub fn enter_time(tab: BrowserTab, hours: Str, minutes: Str) {
  tab.type("Hours", hours)
  tab.type("Minutes", minutes)
  tab.click("Make the plan")
}

// Each day's whole card, starting with today's.
pub fn days(tab: BrowserTab) -> List<Text> { tab.texts(css(".schedule article")) }

pub fn outlooks(tab: BrowserTab) -> List<Text> { tab.texts(css(".outlooks .card")) }
