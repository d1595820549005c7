// A date that can't be read would stay in the sender's name, and make them someone new each day.
// Each function here is one guess at what such a date looks like.
import time { Date }
import unicode
import ./dates { day_number, joined_date, month_and_day, month_number }
import ./marks { has_letter, word_breaks }

const digits_and_joins = ascii_set("0123456789-/.")

// Whether the text has a date in it, or most of one.
pub fn has_date_in(text: Str) -> Bool {
  if not text.bytes.any(byte => byte.is_digit()) { return false }
  words = text.split_in(word_breaks).filter(word => not word.is_empty())
  numbers = numbers_in(text)

  // Without a letter, a day and a year may be parts of a phone number.
  has_joined_date(words)
    or has_month_beside_day(words)
    or words.any(is_month_with_two_numbers)
    or numbers.any(is_compact_date)
    or (has_day_and_short_year(words) or has_day_and_long_year(numbers)) and has_letter(text)
}

// As in "Ann 2027-01-04". The first word needn't be a whole or a real date, as in "4/1 Ann".
fn has_joined_date(words: [Str]) -> Bool {
  for i, word in words {
    date = joined_date(word) else continue
    if date.is_real() or i == 0 and word.has('/') { return true }
  }

  false
}

// As in "Jan 4" or "4th January".
fn has_month_beside_day(words: [Str]) -> Bool {
  for i in 1..words.size {
    if month_and_day(words[i - 1], words[i]) is not none { return true }
  }

  false
}

// As in "Jan-4-27" or "04Jan27".
fn is_month_with_two_numbers(word: Str) -> Bool {
  numbers_in(word).count(number => not number.is_empty()) == 2
    and month_number(word.trim_chars(digits_and_joins)) is not none
}

// As in "20270104".
fn is_compact_date(digits: Str) -> Bool {
  digits.size == 8
    and digits.starts_with("20")
    and Date.parse("{digits[..4]}-{digits[4..6]}-{digits[6..]}") is not none
}

// As in "4 janv. 27", where any word could be the month.
fn has_day_and_short_year(words: [Str]) -> Bool {
  for i in 2..words.size {
    is_year = words[i].size == 2 and words[i].parse_digits(10) is not none
    if is_year and day_number(words[i - 2].trim_suffix(".")) is not none { return true }
  }

  false
}

// As in "2027年1月4日". Since it may be anywhere in a name, only this century's years count.
fn has_day_and_long_year(numbers: [Str]) -> Bool {
  numbers.any(number => 1 <= number.size <= 2)
    and numbers.any(number => number.size == 4 and number.starts_with("20"))
}

// Some of these are empty.
fn numbers_in(text: Str) -> List<Str> { unicode.split_where(text, letter => not letter.is_digit()) }
