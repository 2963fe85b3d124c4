// What a copied week's card has under each date.
import ../shifts/clock { Day, day_of }
import ../shifts/pairing { Unpaired }
import ../shifts/punch { Punch }
import ../shifts/workdays { Week, Workday }

pub type Standing = matching | unmatched | unpaired
pub data CardPunch { punch: Punch, standing: Standing }

// A night's shifts are under the date on which it began, but an unpaired punch is under its own.
pub fn punches_under(
  date: Day,
  week: Week,
  matching: [Workday],
  unpaired: [Unpaired],
) -> List<CardPunch> {
  // The badge's unpaired punches on that date are each shown as unpaired, and nothing else is.
  claim every punch: Punch {
    is_due = punch.badge == week.badge and punch.at / 1440 == date
    result.count(shown => shown.punch == punch and shown.standing == :unpaired)
      == if is_due { unpaired.count(lone => lone.punch == punch) } else { 0 }
  }

  // Only the ends of a matching day's shifts are highlighted.
  claim every shown in result {
    if shown.standing == :matching {
      any day in matching {
        any shift in day.shifts {
          shown.punch == shift.arrival or shown.punch == shift.departure
        }
      }
    }
  }

  var found = List<CardPunch>()
  for day in week.days {
    if day.start_date() != date { continue }
    standing: Standing = if matching.has(day) { :matching } else { :unmatched }
    for punch in day.punches() { found.push(CardPunch { punch, standing }) }
  }

  for lone in unpaired {
    if lone.punch.badge == week.badge and day_of(lone.punch.at) == date {
      found.push(CardPunch { punch: lone.punch, standing: :unpaired })
    }
  }

  found.sort_by(shown => shown.punch.at)
  found
}
