// How figures are written on the page.
import ../../src/places { Place }
import ../../src/rows { Hours }

pub fn hours(amount: Hours?) -> Text {
  known = amount else return "–"
  "{known.text().without_trailing_zeros().with_commas()} h"
}

expect hours(0) == "0 h" and hours(2.5) == "2.5 h" and hours(1200) == "1,200 h"

pub fn ordinal(place: Int) -> Text { "{place}{ordinal_suffix(place % 100, place % 10)}" }

table ordinal_suffix(last_two_digits: Int, last_digit: Int) -> Str {
  11..=13 | _ => "th"
  _       | 1 => "st"
  _       | 2 => "nd"
  _       | 3 => "rd"
  _       | _ => "th"
}

expect [1, 2, 3, 4, 11, 21, 112].map(ordinal).join(" ") == "1st 2nd 3rd 4th 11th 21st 112th"

// This rounds to the nearest whole number, and is 0 if there's no whole to be a part of.
pub fn percent(part: Hours, whole: Hours) -> Int {
  if whole <= 0 { 0 } else { (part.units * 100 + whole.units / 2) / whole.units }
}

expect percent(2, 3) == 67 and percent(0, 0) == 0

pub fn wait(place: Place) -> Text {
  if place.position == 1 { return "Starts when an analyst is free" }
  days = place.working_days else return "{hours(place.hours_ahead)} of work ahead"
  "Starts in about {days.with_noun("working day", "working days")}"
}
