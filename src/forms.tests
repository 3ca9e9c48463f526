// Typing in a relative's form, and reading what a screen says of a dispute.
import test_tabs { BrowserTab, css }

pub fn type_date(tab: BrowserTab, day: Str, month: Str, year: Str) {
  tab.type("Day", day)
  tab.type("Month", month)
  tab.type("Year", year)
}

// Types the lines of a birth plate that can't be left empty.
pub fn fill_in(tab: BrowserTab, given_names: Str, date: (Str, Str, Str) = ("3", "2", "2027")) {
  tab.type("Given names", given_names)
  tab.type("Family name", "de Vries")
  type_date(tab, date.0, date.1, date.2)
}

// The notes on the disputed lines, or just on the one that `line` selects.
pub fn notes(tab: BrowserTab, line: Str = ".line") -> List<Text> {
  tab.texts(css("{line} .differences li"))
}
