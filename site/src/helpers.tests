// Steps that several files of page tests take.
import test_tabs { BrowserTab, css, role }

// Presses each of these buttons in turn.
pub fn press_all(tab: BrowserTab, labels: [Str]) {
  for label in labels { tab.click(role(:button, label)) }
}

pub fn heading(tab: BrowserTab) -> Text { tab.texts(css("main h2")).join(" | ") }
