import ./samples { day }

test "whatever has been typed reads back as it was saved" (entries: Entries) {
  expect json.try_decode<Entries>(json.encode(entries)) == entries
}

// The form's date on the day after this was typed in it.
fn date_next_day(date: Str, temperature: Str, span: Str) -> Text {
  var typed = Entry { date, temperature }, entries = Entries {}
  typed.set_figure(:span, 0, span)
  entries.set_shown(typed, day("10-20"))
  entries.shown(day("10-21")).date
}

test "a date, a temperature or a figure begins a visit, and a rubbed-out field doesn't" {
  expect date_next_day("2026-10-20", "", "") == "2026-10-21"
  expect date_next_day("2026-10-20", "", "5200") == "2026-10-20"
  expect date_next_day("2026-10-20", "12", "") == "2026-10-20"
  expect date_next_day("2026-10-19", "", "") == "2026-10-19"
  expect date_next_day("", "", "") == ""
}
