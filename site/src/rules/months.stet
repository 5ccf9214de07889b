// Calendar months.
import time { Date }

// A month is a count from January of the year 0, so months can be added and compared.
pub type Month = Int where 0 <= it <= 120_000

// January is 1.
pub type MonthOfYear = Int where 1 <= it <= 12

pub type Day = Int where 1 <= it <= 31

pub fn of(year: Int, month: MonthOfYear) -> Month { year * 12 + month - 1 }

pub fn year(month: Month) -> Int { month / 12 }

pub fn of_year(month: Month) -> MonthOfYear { month % 12 + 1 }

pub fn of_date(day: Date) -> Month { of(day.year, day.month) }

// Returns none if the month has no such day.
pub fn date(month: Month, day: Day) -> Date? { Date.of(year(month), of_year(month), day) }

pub fn first_day(month: Month) -> Date { date(month, 1) else panic("every month has a first day") }

// How many months it is until `due` next comes round, which is 0 in that month itself.
pub fn until(month: Month, due: MonthOfYear) -> Int {
  claim 0 <= result < 12 and (month + result) % 12 + 1 == due

  (due - of_year(month)).floor_mod(12)
}

expect year(of(2027, 12)) == 2027 and of_year(of(2027, 12) + 1) == 1
expect until(of(2027, 11), 2) == 3 and until(of(2027, 2), 2) == 0
