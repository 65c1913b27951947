import json
import test_tabs { BrowserTab }
import ../rules/survey { Survey }

// Opens the page with this survey already saved, and turns to one of its parts.
pub fn open_with(survey: Survey, part: Str) -> BrowserTab {
  tab = test_tabs.open_tab("/")
  tab.store(:local, "survey", json.encode(survey))
  tab.click(part)
  tab
}

pub fn reassures(words: Str) -> Bool {
  [
    "safe", "stable", "sound", "secure", "harmless", "no risk", "no danger", "no need", "all clear",
    "worry", "concern", "stopped", "settled", "dormant", "cosmetic", "is fine", "not moving",
    "no longer", "no further", "no action",
  ].any(phrase => words.lower_ascii().contains(phrase))
}

expect reassures("The bay is Safe.")
expect reassures("Nothing to worry about") and reassures("The movement has stopped.")
