// How figures are written on the page.
import ../../src/rows { Hours }

pub fn hours(amount: Hours) -> Text { "{amount.text().without_trailing_zeros().with_commas()} h" }

expect hours(0) == "0 h" and hours(2.5) == "2.5 h" and hours(1200) == "1,200 h"

pub fn ordinal(place: Int) -> Text { "{place}{ordinal_suffix(place % 100, place % 10)}" }

table ordinal_suffix(last_two_digits: Int, last_digit: Int) -> Str {
  11..=13 | _ => "th"
  _       | 1 => "st"
  _       | 2 => "nd"
  _       | 3 => "rd"
  _       | _ => "th"
}

expect [1, 2, 3, 4, 11, 21, 112].map(ordinal).join(" ") == "1st 2nd 3rd 4th 11th 21st 112th"
