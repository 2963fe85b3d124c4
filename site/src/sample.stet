// A made-up month at a made-up factory, with one of each pattern planted in it.
import random { Rng }
import ./shifts/clock { Day, date_of, day_of, minutes_a_day, time_text }
import ./shifts/punch { Direction }

pub const file_name = "sample-factory-november.csv"

const first_monday: Day = 20_759
const days_covered = 28

table Section | first_badge: Int | workers: Int {
  cutting     | 1101             | 10
  sewing_a    | 2201             | 14
  sewing_b    | 2301             | 14
  finishing   | 3101             | 6
  night_wash  | 4101             | 4
}

// One badge's punches for one day, as minutes since its midnight: in, out to eat, in, and out.
// `day` counts from the first Monday.
data PunchedDay { section: Section, badge: Int, day: Int, times: List<Int> }

data Entry { badge: Int, at: Int, direction: Direction }

// Without the tampering, it's the month as it was really worked.
pub fn text(is_tampered: Bool = true, seed: Int = 11) -> Text {
  var rng = random.new(seed)
  var month = true_days(edit rng)
  if is_tampered {
    for edit punched in month { tamper(edit punched, edit rng) }
    paste(edit month, 2303, 2307, 6)
    paste(edit month, 2303, 2311, 5)
  }

  var lines = "Badge,Date,Time,Direction\n"
  for entry in month.flat_map(entries).sorted_by(entry => entry.at) {
    word = entry.direction.label.upper_ascii()
    lines.add("{entry.badge},{date_of(day_of(entry.at))},{time_text(entry.at)},{word}\n")
  }

  lines
}

fn true_days(edit rng: Rng) -> List<PunchedDay> {
  var month = List<PunchedDay>()
  for section in Section.all {
    for badge in section.first_badge..section.first_badge + section.workers {
      for day in 0..days_covered {
        is_rush_sunday = section == :finishing and day == 20 and badge % 2 == 1
        is_absent = (badge * 7 + day * 5) % 61 == 0
        if day % 7 == 6 and not is_rush_sunday or is_absent { continue }
        month.push(PunchedDay { section, badge, day, times: true_times(section, day, edit rng) })
      }
    }
  }

  month
}

fn true_times(section: Section, day: Int, edit rng: Rng) -> List<Int> {
  bell = if section == :night_wash { 21 * 60 } else { 8 * 60 }
  is_rush = section == :finishing and 16 <= day <= 19
  overtime = if is_rush {
    rng.between(110, 260)
  } else if rng.chance(0.45) {
    rng.below(66)
  } else {
    0
  }

  [
    bell - rng.between(1, 16),
    bell + 240 + rng.below(7),
    bell + 300 - rng.below(9),
    bell + 540 + overtime + rng.between(1, 16),
  ]
}

fn tamper(edit punched: PunchedDay, edit rng: Rng) {
  edit times = punched.times
  match punched.section {
    :cutting if punched.badge >= 1108 => times[0] = 8 * 60
    :sewing_a if punched.day >= 14 and punched.day % 7 < 4 => {
      lunch = times[2] - times[1]
      times[3] = times[0] + lunch + 10 * 60 - rng.between(1, 8)
    }
    :sewing_b if punched.day is 19 | 26 => times[3] = 17 * 60
    :night_wash if punched.badge == 4104 => times = times.map(time => time - time % 5)
    else => {}
  }
}

// Copies the first days of the second week from one badge to another.
fn paste(edit month: List<PunchedDay>, from: Int, to: Int, days: Int) {
  copied = month.filter(punched => punched.badge == from and 7 <= punched.day < 7 + days)
  month.retain(punched => not (punched.badge == to and 7 <= punched.day < 7 + days))
  month.extend(copied.map(punched => PunchedDay { ..punched, badge: to }))
}

// A few punches go missing, and a few are made twice.
fn entries(punched: PunchedDay) -> List<Entry> {
  midnight = (first_monday + punched.day) * minutes_a_day
  var made = List.filled_by(4, i => Entry {
    badge: punched.badge,
    at: midnight + punched.times[i],
    direction: if i % 2 == 0 { :arrival } else { :departure },
  })

  if punched.section == :finishing and punched.day == 24 { made.truncate(3) }
  if punched.badge == 2205 and punched.day == 3 { _ = made.remove(0) }
  if punched.badge == 1102 and punched.day % 9 == 1 {
    made.push(Entry { ..made[0], at: made[0].at - 1 })
  }

  made
}
