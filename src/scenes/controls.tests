// The controls that more than one file of scenes uses.
import test_tabs { BrowserTab, css }

pub fn joists_listed(tab: BrowserTab) -> Text {
  tab.texts(css("[aria-label=Joists] button")).join(" ")
}

pub fn add_joist(tab: BrowserTab, at: Str) {
  tab.type("New joist, in inches from the left", at)
  tab.click("Add")
}

pub fn space_joists(tab: BrowserTab, inches: Str) {
  tab.type("On center", inches)
  tab.click("Space joists evenly")
}

pub fn add_joint(tab: BrowserTab, at: Str) {
  tab.type("New joint, in inches from the left", at)
  tab.click("Add")
}

pub const note_box = "A note for everyone on this deck"

pub fn post_note(tab: BrowserTab, note: Str) {
  tab.type(note_box, note)
  tab.click("Post note")
}
