import ./helpers { sheet }
import ./patterns/copies
import ./patterns/minutes
import ./patterns/pileups { pileup }
import ./reading/guess { guess_layout }
import ./reading/rows { read_rows }
import ./reading/source

test "a month that nobody tampered with shows no pattern" {
  file = source.from_text("a", text(is_tampered: false, seed: each(0..10)))
  reading = read_rows(file, guess_layout(file))
  month = sheet(reading.punches)
  expect reading.unread == [] and month.days.size > 1000
  expect copies.copied_weeks(month.weeks).is_empty()
  expect minutes.fixed_minutes(month.days) == []
  expect minutes.crowds(reading.punches) == []
  expect minutes.round_minutes(reading.punches) == []
  for limit in [480, 600] {
    expect pileup(month.days.map(day => day.minutes), limit, 10) is none
  }
}
