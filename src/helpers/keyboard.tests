// Using the page without a mouse.
import test_tabs { BrowserTab, css }

// Presses Tab until the button has the focus. A field for code keeps Tab until Escape is pressed.
pub fn tabs_to(tab: BrowserTab, button: Str) -> Bool {
  for _ in 0..30 {
    if tab.count(css("button:focus", text: button)) == 1 { return true }
    was_in_textarea = tab.count(css("textarea:focus")) == 1
    tab.press("tab")
    if was_in_textarea and tab.count(css("textarea:focus")) == 1 {
      for key in ["escape", "tab"] { tab.press(key) }
    }
  }

  false
}
