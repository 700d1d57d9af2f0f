// Judges a claim by the directory as it stood on the day that the claim was made.
import time { Date }
import ./directory { Repeater }
import ./verdict { Statement, Verdict }

// `day` is the document's, if it has one.
pub data Occasion { day: Date? = none, is_about_past: Bool = false }

// `repeaters` are the rows that counted.
pub data Ruling { verdict: Verdict, repeaters: List<Repeater> }

// Changes are announced ahead, so a row counts for this long before its first day.
const days_of_notice = 60

fn is_announced(row: Repeater, day: Date) -> Bool {
  first = row.first_day else return true
  first.day_number() - days_of_notice <= day.day_number()
}

fn has_ended(row: Repeater, day: Date) -> Bool {
  row.last_day is some(last) and last.is_before(day)
}

fn counts(row: Repeater, occasion: Occasion) -> Bool {
  day = occasion.day else return true
  is_announced(row, day) and (occasion.is_about_past or not has_ended(row, day))
}

// `mentioned` are all the rows that the claim's mention could mean, whatever their dates.
pub fn judge(statement: Statement, mentioned: [Repeater], occasion: Occasion) -> Ruling {
  repeaters = mentioned.filter(row => counts(row, occasion))
  match verdict.judge(statement, repeaters) {
    :no_repeater if not mentioned.is_empty() => Ruling { verdict: :not_that_day, repeaters }
    other => Ruling { verdict: other, repeaters }
  }
}
