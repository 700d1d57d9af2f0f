// Judges a claim by the directory as it stood on the day that the claim was made.
import time { Date }
import ./directory { Repeater }
import ./verdict { Statement, Verdict }

// `day` is the document's, if it has one.
pub data Occasion { day: Date? = none, is_about_past: Bool = false }

// `repeaters` are the rows that counted. `right_until` is the last day of an old value.
pub data Ruling { verdict: Verdict, repeaters: List<Repeater>, right_until: Date? = none }

// Changes are announced ahead, so a row counts for this long before its first day.
const days_of_notice = 60

fn is_announced(row: Repeater, day: Date) -> Bool {
  first = row.first_day else return true
  first.day_number() - days_of_notice <= day.day_number()
}

fn has_ended(row: Repeater, day: Date) -> Bool {
  row.last_day is some(last) and last.is_before(day)
}

fn counts(row: Repeater, occasion: Occasion) -> Bool {
  day = occasion.day else return true
  is_announced(row, day) and (occasion.is_about_past or not has_ended(row, day))
}

// Returns the latest last day of the rows that had ended by `day`, and that confirm a statement.
fn last_right_before(statement: Statement, rows: [Repeater], day: Date) -> Date? {
  rows
    .filter(row => has_ended(row, day) and verdict.compare(statement, row) == :agrees)
    .filter_map(row => row.last_day)
    .max()
}

// Returns the latest last day of the rows that confirm a statement, if each of them has one.
fn only_right_until(statement: Statement, rows: [Repeater]) -> Date? {
  if rows.any(row => row.last_day is none and verdict.compare(statement, row) == :agrees) {
    return none
  }

  rows
    .filter(row => verdict.compare(statement, row) == :agrees)
    .filter_map(row => row.last_day)
    .max()
}

// How many days `day` comes before a row's first day, or after its last.
spec fn days_early(row: Repeater, day: Date) -> Int {
  if row.first_day is some(first) { first.day_number() - day.day_number() } else { 0 }
}

spec fn days_late(row: Repeater, day: Date) -> Int {
  if row.last_day is some(last) { day.day_number() - last.day_number() } else { 0 }
}

spec fn should_count(row: Repeater, occasion: Occasion) -> Bool {
  day = occasion.day else return true
  days_early(row, day) <= 60 and (days_late(row, day) <= 0 or occasion.is_about_past)
}

// Whether a row confirms a statement and has ended or, if there's no day to tell by, may have.
spec fn was_right(statement: Statement, row: Repeater, day: Date?) -> Bool {
  verdict.confirms(statement, row)
    and if day is some(today) { days_late(row, today) > 0 } else { row.last_day is not none }
}

// `mentioned` are all the rows that the claim's mention could mean, whatever their dates.
pub fn judge(statement: Statement, mentioned: [Repeater], occasion: Occasion) -> Ruling {
  spec counted = mentioned.filter(row => should_count(row, occasion))
  spec is_confirmed = any row in counted { verdict.confirms(statement, row) }
  claim result.repeaters == counted
  claim (result.verdict == :contradicts)
    == (not counted.is_empty() and every row in counted { verdict.conflicts(statement, row) })
  claim (result.verdict == :unreadable) == (statement is :unreadable_tone)
  claim (result.verdict == :no_repeater)
    == (mentioned.is_empty() and statement is not :unreadable_tone)
  claim (result.verdict == :not_that_day)
    == (counted.is_empty() and not mentioned.is_empty() and statement is not :unreadable_tone)
  claim (result.verdict is :agrees | :out_of_date) == is_confirmed
  claim (result.verdict == :out_of_date)
    == (is_confirmed
      and occasion.day is none
      and not occasion.is_about_past
      and every row in mentioned {
        row.last_day is not none or not verdict.confirms(statement, row)
      })

  // The day that's given for an old value is the latest on which it was right.
  claim (result.right_until is not none)
    == (result.verdict is :contradicts | :out_of_date
      and any row in mentioned { was_right(statement, row, occasion.day) })
  claim if result.right_until is some(until) {
    any row in mentioned {
      was_right(statement, row, occasion.day) and row.last_day == until
    }
      and every row in mentioned {
        not was_right(statement, row, occasion.day) or days_late(row, until) >= 0
      }
  }

  // Nobody is corrected for what the directory had on the day that they wrote it.
  claim every row in mentioned {
    if occasion.day is some(day)
        and not (row.first_day is some(first) and day.is_before(first))
        and not (row.last_day is some(last) and day.is_after(last))
        and verdict.confirms(statement, row) {
      result.verdict == :agrees
    }
  }

  // Where no row has a date, neither the day nor the wording makes a difference.
  claim if every row in mentioned { row.first_day is none and row.last_day is none } {
    result.verdict == verdict.judge(statement, mentioned)
      and result.repeaters == mentioned
      and result.right_until is none
  }

  repeaters = mentioned.filter(row => counts(row, occasion))
  match verdict.judge(statement, repeaters) {
    :no_repeater if not mentioned.is_empty() => Ruling { verdict: :not_that_day, repeaters }
    :contradicts if occasion.day is some(day) => Ruling {
      verdict: :contradicts,
      repeaters,
      right_until: last_right_before(statement, mentioned, day),
    }
    :agrees
      if occasion.day is none
        and not occasion.is_about_past
        and only_right_until(statement, mentioned) is some(last) => Ruling {
          verdict: :out_of_date,
          repeaters,
          right_until: last,
        }
    other => Ruling { verdict: other, repeaters }
  }
}
