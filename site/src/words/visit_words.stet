// What's said of a visit: its readings, that it was entered, or why it was refused.
import locale
import time { Date }
import ../rules/entry { Flaw, Refusal }
import ../rules/gauge { Gauge }
import ../rules/lettering { Lettered }
import ../rules/logbook { Clash, Letter, Visit }
import ./gauge_words { channel_name, tag }
import ./prose { listed }

pub fn reading(row: Lettered, visit: Visit) -> Text {
  figures = visit.readings.get(row.letter) else return "not read"
  if figures is [only] { return "{only}" }
  channels = row.gauge.channels()
  List
    .filled_by(
      figures.size,
      i => "{channel_name(row.gauge, channels[i]).lower_ascii()} {figures[i]}",
    )
    .join(", ")
}

pub fn period(first: Date, last: Date) -> Text {
  if first == last {
    return "Read only on {locale.date(first)}, so there's nothing to compare yet."
  }

  "First read on {locale.date(first)}, and last on {locale.date(last)}."
}

// `still_grey` has the gauges that still show a starting figure, and so look as if they're filled.
pub fn refusal(reason: Refusal, still_grey: [Letter]) -> Text {
  match reason {
    :no_date => "Give the visit's date."
    :short_year => "Give the year in full. It can't be before 1900."
    :future_date => "That date is in the future."
    :bad_temperature => "The temperature has to be a number from −40 to 60 °C."
    :bad_figure(letter, flaw) => "Gauge {tag(letter)} has a figure {fault(flaw)}."
    :half_filled(letter) if still_grey.has(letter) => "Gauge {tag(letter)} still has a grey figure from an earlier visit. Edit it, or press “Reads the same” if you read that too."
    :half_filled(letter) =>
      "Gauge {tag(letter)} is only partly filled in. Give all of its figures, or leave it blank."
    :off_the_plan(gauge) => "A gauge with figures has left the plan: {gauge_words.place(gauge)}. Rub them out, or change the survey back."
    :no_figures if not still_grey.is_empty() => "Give a figure for at least one gauge. A grey one counts once you edit it or press “Reads the same”."
    :no_figures => "Give a figure for at least one gauge."
  }
}

pub const unsaved = "Changes to an example aren't saved."

pub fn entered(date: Date, left_out: [Letter], is_example: Bool) -> Text {
  var news: List<Text> = ["Entered the visit of {locale.date(date)}."]
  if not left_out.is_empty() {
    news.push("Left grey, and so not read: {listed(left_out.map(letter => tag(letter)))}.")
  }

  if is_example { news.push(unsaved) }
  news.join(" ")
}

table fault(flaw: Flaw) -> Str {
  :not_a_number => "that isn't a number, such as 2.35 or -0.4"
  :too_precise  => "with more than two decimals"
  :too_large    => "that isn't under 100,000 mm either way"
}

pub table clash(reason: Clash) -> Str {
  :date_taken   => "There's already a visit on that date. Correct that one, or change the date."
  :plan_changed => "Another tab has changed the plan. Check the letters, and try again."
}
