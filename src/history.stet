// Judges a claim by the directory as it stood on the day that the claim was made.
import time { Date }
import ./directory { Repeater }
import ./verdict { Statement, Verdict }

// `day` is the document's, if it has one.
pub data Occasion { day: Date? = none, is_about_past: Bool = false }

// `repeaters` are the rows that counted. `right_until` is the last day of an old value.
pub data Ruling { verdict: Verdict, repeaters: List<Repeater>, right_until: Date? = none }

// Changes are announced ahead, so a row counts for this long before its first day.
const days_of_notice = 60

fn is_announced(row: Repeater, day: Date) -> Bool {
  first = row.first_day else return true
  first.day_number() - days_of_notice <= day.day_number()
}

fn has_ended(row: Repeater, day: Date) -> Bool {
  row.last_day is some(last) and last.is_before(day)
}

fn counts(row: Repeater, occasion: Occasion) -> Bool {
  day = occasion.day else return true
  is_announced(row, day) and (occasion.is_about_past or not has_ended(row, day))
}

// Returns the latest last day of the rows that had ended by `day`, and that confirm a statement.
fn last_right_before(statement: Statement, rows: [Repeater], day: Date) -> Date? {
  rows
    .filter(row => has_ended(row, day) and verdict.compare(statement, row) == :agrees)
    .filter_map(row => row.last_day)
    .max()
}

// Returns the latest last day of the rows that confirm a statement, if each of them has one.
fn only_right_until(statement: Statement, rows: [Repeater]) -> Date? {
  if rows.any(row => row.last_day is none and verdict.compare(statement, row) == :agrees) {
    return none
  }

  rows
    .filter(row => verdict.compare(statement, row) == :agrees)
    .filter_map(row => row.last_day)
    .max()
}

// `mentioned` are all the rows that the claim's mention could mean, whatever their dates.
pub fn judge(statement: Statement, mentioned: [Repeater], occasion: Occasion) -> Ruling {
  repeaters = mentioned.filter(row => counts(row, occasion))
  match verdict.judge(statement, repeaters) {
    :no_repeater if not mentioned.is_empty() => Ruling { verdict: :not_that_day, repeaters }
    :contradicts if occasion.day is some(day) => Ruling {
      verdict: :contradicts,
      repeaters,
      right_until: last_right_before(statement, mentioned, day),
    }
    :agrees
      if occasion.day is none
        and not occasion.is_about_past
        and only_right_until(statement, mentioned) is some(last) => Ruling {
          verdict: :out_of_date,
          repeaters,
          right_until: last,
        }
    other => Ruling { verdict: other, repeaters }
  }
}
