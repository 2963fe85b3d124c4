// The factory's own word on when work begins and ends.
import ./clock { Day, Weekday, format_day, minutes_a_day, time_text, week_of }
import ./pairing { Shift }

// A bell rings every day, this many minutes after midnight.
pub type Bell = Int where 0 <= it < 1440
pub type Grace = Int where 0 <= it <= 60

pub data Timetable {
  start_bells: List<Bell> = [],
  finish_bells: List<Bell> = [],
  grace: Grace = 15,
  rest_days: List<Weekday> = [],
  holidays: List<Day> = [],
}

pub fn Timetable.is_set(self) -> Bool { self != Timetable {} }

pub fn Timetable.summary(self) -> Text {
  [
    listed("start bell", "at", @start_bells.map(bell => time_text(bell))),
    listed("finish bell", "at", @finish_bells.map(bell => time_text(bell))),
    "{Int(@grace).with_noun("minute's", "minutes'")} grace",
    listed("rest day", "on", @rest_days.map(day => "{day.label}")),
    listed("holiday", "on", @holidays.map(day => format_day(day, "%-d %b %Y"))),
  ].join(" · ")
}

fn listed(noun: Str, preposition: Str, items: [Text]) -> Text {
  match items {
    [] => "no {noun}s"
    [item] => "{noun} {preposition} {item}"
    else => "{noun}s {preposition} {items.join(", ")}"
  }
}

// True of a rest day, and of a holiday.
pub fn Timetable.is_closed_on(self, date: Day) -> Bool {
  // Day 4 was a Monday.
  claim result
    == (@holidays.has(date) or any day in @rest_days { (date - 4).floor_mod(7) == Int(day) })

  @holidays.has(date) or @rest_days.any(day => week_of(date, day) == date)
}

// The minutes on the clock before a start bell, and after a finish bell.
pub data Waiting { before: Grace, after: Grace }

pub fn Waiting.minutes(self) -> Int { Int(@before) + @after }

// `shifts` are one working day's, in order.
pub fn Timetable.waiting_in(self, shifts: [Shift]) -> Waiting {
  require shifts.size > 0
  spec to_start = @wait_to_start(shifts[0])
  spec after_finish = @wait_after_finish(shifts[shifts.size - 1])
  claim result.before == to_start

  // If the two waits meet in one shift, then all of that shift is waiting, and no more.
  claim result.before + result.after
    == if shifts.size == 1 {
      min(to_start + after_finish, shifts[0].minutes())
    } else {
      to_start + after_finish
    }

  // Nobody waits for longer than they're on the clock.
  claim result.before + result.after <= shifts.sum(shift => shift.minutes())

  (first, last) = (shifts[0], shifts[shifts.size - 1])
  before = @wait_to_start(first)
  after = @wait_after_finish(last)

  // A finish bell that rings before the start bell would have the minutes between counted twice.
  Waiting {
    before,
    after: if shifts.size == 1 { min(after, last.minutes() - before) } else { after },
  }
}

fn Timetable.wait_to_start(self, shift: Shift) -> Grace {
  claim is_wait_for_bell(result, @grace, shift, gap => rings(@start_bells, shift.arrival.at + gap))

  gaps = @start_bells.map(bell => (bell - shift.arrival.at).floor_mod(minutes_a_day))
  @nearest_within(shift, gaps)
}

fn Timetable.wait_after_finish(self, shift: Shift) -> Grace {
  claim is_wait_for_bell(
    result,
    @grace,
    shift,
    gap => rings(@finish_bells, shift.departure.at - gap),
  )

  gaps = @finish_bells.map(bell => (shift.departure.at - bell).floor_mod(minutes_a_day))
  @nearest_within(shift, gaps)
}

// `gaps` are the minutes between one end of the shift and each bell, going into the shift.
fn Timetable.nearest_within(self, shift: Shift, gaps: [Int]) -> Grace {
  nearest = gaps.min() else return 0
  if nearest <= min(@grace, shift.minutes()) { nearest } else { 0 }
}

spec fn rings(bells: [Bell], at: Int) -> Bool {
  any bell in bells { at % 1440 == bell }
}

// The wait reaches the nearest bell that's within both the grace and the shift. It's 0 if none is.
spec fn is_wait_for_bell(wait: Int, grace: Int, shift: Shift, has_bell: fn(Int) -> Bool) -> Bool {
  furthest = min(grace, shift.departure.at - shift.arrival.at)
  (wait == 0 or wait <= furthest and has_bell(wait)) and every gap in 0..=furthest {
    if has_bell(gap) { wait <= gap and has_bell(wait) }
  }
}
