fn day(text: Str) -> Date { Date.parse(text) else panic("it's a date") }

fn row(hertz: Str, first: Str, last: Str) -> Repeater {
  Repeater {
    access: if hertz.is_empty() { :unstated } else { :needs(:pl(hertz)) },
    first_day: Date.parse(first),
    last_day: Date.parse(last),
  }
}

fn on(text: Str) -> Occasion { Occasion { day: day(text) } }

const pl_67 = Statement.tone(:pl("67.0"))

test "a row counts from 60 days before its first day, through its last" {
  rows = [row("67.0", "2024-03-01", "2024-12-31")]
  expect judge(pl_67, rows, on(each("2024-01-01", "2024-03-01", "2024-12-31")))
    == Ruling { verdict: :agrees, repeaters: rows }
  expect judge(pl_67, rows, on(each("0000-01-01", "2023-12-31", "2025-01-01", "9999-12-31")))
    == Ruling { verdict: :not_that_day, repeaters: [] }
}

test "a row may reach to either end of the calendar" {
  rows = [row("67.0", each("", "0000-01-01"), each("", "9999-12-31"))]
  expect judge(pl_67, rows, on(each("0000-01-01", "9999-12-31"))).verdict == :agrees
}

test "rows that overlap are treated as repeaters that share a name" {
  (new, ending) = (row("88.5", "2026-06-01", ""), row("", "", "2026-06-30"))
  expect judge(pl_67, [new, ending], on("2026-06-30"))
    == Ruling { verdict: :empty_field, repeaters: [new, ending] }
  expect judge(pl_67, [new, ending], on("2026-07-01"))
    == Ruling { verdict: :contradicts, repeaters: [new] }
}

test "every row counts where there's no day" {
  rows = [row("88.5", "", "1999-12-31"), row("100.0", "2099-01-01", "")]
  expect judge(pl_67, rows, Occasion {}) == Ruling { verdict: :contradicts, repeaters: rows }
}

test "a claim that follows no listed repeater isn't put down to its day" {
  expect judge(pl_67, [], on("2026-06-01")).verdict == :no_repeater
}

test "a claim about the past may use ended rows, but not those that are still far off" {
  (ended, far_off) = (row("88.5", "", "2020-12-31"), row("67.0", "2027-01-01", ""))
  expect judge(pl_67, [ended, far_off], Occasion { ..on("2026-06-01"), is_about_past: true })
    == Ruling { verdict: :contradicts, repeaters: [ended] }
}

test "a contradiction was right until the latest day of the ended rows that confirm it" {
  rows: List<Repeater> = [
    row("67.0", "", "2019-12-31"),
    row("67.0", "", "2021-01-01"),
    row("67.0", "", "2020-06-30"),
    row("", "", "2023-12-31"),
    row("100.0", "", "2024-12-31"),
    row("88.5", "2025-01-01", ""),
    row("67.0", "2030-01-01", "2030-12-31"),
  ]
  expect judge(pl_67, rows, on("2026-06-01"))
    == Ruling { verdict: :contradicts, repeaters: [rows[5]], right_until: day("2021-01-01") }
  expect judge(pl_67, rows[3..], on("2026-06-01"))
    == Ruling { verdict: :contradicts, repeaters: [rows[5]] }
}

test "with no day, a claim may be out of date unless a row with no last day confirms it" {
  old_rows: List<Repeater> = [
    row("67.0", "", "2099-12-31"),
    row("67.0", "", "2019-12-31"),
    row("88.5", "", "2100-12-31"),
    row("", "2020-01-01", ""),
  ]
  expect judge(pl_67, old_rows, Occasion {})
    == Ruling { verdict: :out_of_date, repeaters: old_rows, right_until: day("2099-12-31") }
  expect judge(pl_67, old_rows + [row("67.0", "2101-01-01", "")], Occasion {}).verdict == :agrees
  expect judge(pl_67, old_rows, each(Occasion { is_about_past: true }, on("2026-06-01"))).verdict
    == :agrees
}
