# Time Clock Export Examiner

A page for an auditor who has been handed a month of a factory's clock punches. It rebuilds the
shifts, checks the hours against her limits and the factory's timetable, and shows patterns that
suggest the hours were typed in, copied or trimmed. Each finding opens onto the file's own lines, and
suggests a question for management. The file stays in the browser's tab, and only the limits are saved.

It's written in Stet, whose pages are experimental. This one has been tried only in Chromium.

## Its limits

Each of these can mislead an auditor.

- **A false timetable turns work into waiting.** If work really begins at 07:45 and the factory says
  08:00, that quarter of an hour comes off every day, and a finish bell that's too early does the same.
  The hours worked and the overtime are then too low, Month marks fewer days, and real breaches are
  found "only if waiting counts". A false start bell can also make up a pile-up that's counted from the
  bell, or keep one from being found. Work on a rest day or holiday that's left out is taken for an
  ordinary day's, with less overtime, and no finding says so. So check the timetable with workers.
- **Chance can still pass for a copied week.** On made-up honest months with usual arrival times, a half
  day or each date's own overtime, under 1 file in 100 has such a finding. It's about 2 in 100 if each
  worker also has her own five minutes to leave in, 5 if both are three minutes, and 10 if workers with
  usual times change shift every week. It's likely if a weekday has its own hours and everyone's times that
  day are just the same. People who travel and punch together aren't allowed for at all.
- **Some copies go unseen.** A copy is missed if fewer than 4 of its days still match to the minute, or if
  chance could have made it. The larger and more punctual the factory, the more days have to match: with
  2,000 badges whose two punches each vary over 10 minutes, it takes all six. With 300 whose punches vary
  over 3 minutes, even a whole week is often missed. Nor is a week reported if its badges keep those times
  every day, though that gives a finding about a fixed minute.
- **A lone punch isn't a day at work.** Thirteen days in a row with no departure on the Sunday give
  "1 punch with no partner", and no stretch without a day off. If Sunday is a rest day in the timetable,
  that punch has a finding of its own, but it still adds no hours or overtime. Deleting both punches
  leaves no trace.
- **Pile-ups go by a day's length,** and not by the time of day. If people arrive from 07:30 to 07:59,
  and every departure is cut to just before 18:00, no pile-up is found. A start bell at 08:00 lets it be
  found, but only among those who arrive within the grace.
- **The warning about ignored times doesn't cover them all.** It leaves out 1730 and 17:30-22:00, so
  such overtime is lost in silence. It also leaves out a "Shift Out" column that's guessed to be In or
  out, which happens if no arrival or departure is found.
- **An IN row and an OUT row in one minute are two punches,** since joining them would be a guess too.
  Such rows at 17:03 and at 07:51 the next day make a night of 14h 48m that nobody may have worked.
- **Only whole pairs in one row are taken to overlap.** With `08:00,17:02` in one row and `17:00,21:00`
  in another, the day is 2m and has two punches with no partner. With half a pair, as in
  `08:00,,17:00,21:00`, it's 4h, and in `08:00,17:02,17:00,` it's 2m.
- **Overtime before the day is read as the next morning's,** if it's written after the day with no date
  of its own. So `08:00,17:00,06:00,08:02` has no overlap, and its 11h show as 9h and 2h 02m.
- **Two breaks can still lose hours if the row has anything else wrong with it,** such as a missing punch,
  breaks that overlap or one of no length, or if overtime follows breaks that are written after the
  departure. The row then goes by the rules on overlaps and the next morning. So a Tea Out at 10:00
  that's written after lunch is the next day's, and the work between two breaks can be lost with no warning.
- **A row with no first arrival can be a day out,** since the file can't settle its date. It goes to the next
  morning only if it would begin inside its badge's row for the date before. After a day off, or a night that
  ended earlier, it stays a day early, and may end that night's open shift. If it moves when it shouldn't, it
  can cut short the next date's day. A row whose times have their own dates never moves, even if it cuts a
  night short.
- **Unused overtime cells can wipe out a day.** `08:00,17:02,17:00,17:00` is 0h worked, with three punches
  that have no partner.
- **A night in two rows under one date is two days.** `20:00,00:30` and `01:00,07:30` are then 4h 30m and
  6h 30m, and not one night of 11h, with no warning or finding.
- **An Out Date is used only if it stands between the arrival and the departure.** Anywhere else, a shift
  of 30h is read as 6h with no warning, even where **File** shows that column as a date.
- **Working through the night can take findings away.** If Saturday ends under 3 hours before Sunday's
  shift, the two are one working day, which is reported as long. The short rest, the missing day off and
  the work on a rest day aren't, and Sunday has no hours in Month and no saved row.
- **A shift is on the date of its first punch, even if that's only waiting.** With a bell at 00:00 and Sunday
  as a rest day, Sunday's `23:55,08:00` is all overtime, while Saturday's has no overtime and no finding.
- **Month can color a date as overtime when it has none,** if two working days begin on it. Its Overtime
  column is right.
- **A wrong guess at a column has no warning, so check File first.** A Joining Date may be taken for the
  date, and if 1 means in and 0 means out, days become nights.
- **A timetable's columns may be guessed to be punches,** such as Sch In, Roster In or Rounded In. Until
  they're ignored under **File**, an absent worker has hours, and a missing departure is filled in.
- **The arrow keys can unset the badge column.** Arrowing through a column's closed list under **File**
  passes Badge, and takes that role from the real column without saying so. Set it again.
- **Rows whose badge is "-" are taken for one worker's,** so they can make a shift or a breach that nobody worked.
- **Limits that are set in one tab change every other at once.** With two factories open under different
  laws, check each one's line of limits.
- **The leftmost time may be the wrong one.** If the guessed In or out column has any word that's guessed
  to mean in or out, even a single "W/O", only the leftmost column of punch times is guessed. The others
  are ignored, with the usual warning. So if an upload time comes first, change them under **File**.
- **AM or PM has to be in the time's own cell.** With those in columns of their own, 8:00 AM to 10:00 PM
  is 2h, and without them `7:30,3:15` is 19h 45m. There's a warning only if every punch is read as a time
  from 01:00 to 12:59, so one that isn't takes it away, and a file of real mornings has it too.
- **With a row for each punch, the saved days can still split a night, or join two.** If a night lacks its
  first arrival or its first departure, the rest of it is under the next date, where On site runs on to the
  end of the next night. So it does from a lone arrival that's 3 hours or more after a night's end. One that's
  sooner gives a finished night "No departure", and the next day's lone departure may be taken for its Out.
- **The saved days can say "No departure" for a day that has one.** That happens if it's too long to pair,
  as `08:00,05:00` is, and it's then saved with 0:00 worked. With a row for each punch, it also happens
  if the next day's arrival is tapped at both 23:59 and 00:00, which can add a false row too.
- **A saved date isn't always Month's.** A night in one row is saved under that row's date, but if only its
  part after midnight is paired, Month and the timeline have those hours on the next date.
- **The saved days don't give the limits, the timetable or the warnings,** or say that alternation was
  assumed, so they give hours as fact that may be incomplete or guessed. Badges are saved as they're written,
  so a spreadsheet may turn 007 into 7, or garble letters outside ASCII, unless the file is imported as UTF-8 text.

## Using it

    stet run --watch    # then open the address that it prints

1. Drop a CSV or tab-separated export on the page, or try the sample month. It may have a row for
   each punch or for each day. Save an Excel workbook as CSV first.
2. Check the guessed columns under **File**, which shows the first three filled cells of each, and
   choose **Set limits**. The limits that the page starts with are only examples. If the factory gives
   its bells, rest days and holidays, enter them under **Set timetable**.
3. Go through **Findings**. **Month** has a tile for each badge and date, and a badge's number
   opens its timeline. **Save the days** there saves a spreadsheet to set beside the payslips. It
   names badges, so keep it to yourself. **Shifts** and **Unpaired** hold every punch between them.
   In those and in any source rows, search for `Wed 18 Nov` or `18 Nov` to get just that date's rows, or
   `Sun` for that weekday's. Capitals and full names work too, and other words narrow the search.
4. Print or save the **Questions**. They name no badge, since the factory knows whose each one is. With
   no question chosen, the sheet still gives the limits, the timetable and any warnings.

## Its rules, and what's proved

The proofs cover the page's steps one at a time, such as reading a row or picking out the days that are
over a limit. For every rule here and in the next two sections, these parts are only tested:

- guessing the columns and the order of dates, splitting lines into cells, and reading a date or a time;
- handing each step the last one's answer, and the auditor's own limits and timetable;
- turning what's picked out into findings and warnings, with their words and figures;
- all that's drawn, searched, printed or written to a file.

The bugs that are known are among the limits above, and REVIEWS.md says how they were found.

**Every punch is used in exactly one shift, or listed as unpaired.** Each step of that is proved:

- *Reading.* Each line below the headings is blank, gives a punch, or is listed as unread. In a row
  with a badge, each time that can be read gives one punch, with the row's badge and line and the cell's
  date, time and direction. There are no other punches. The same time in and out gives just one (see below).
- *Unread lines.* A line is listed if it has a filled time that gives no punch, or a filled cell beyond
  the last column. So is a line above the headings with a time in a column of punches, unless it has a
  stray quote. A cell of only dashes, colons and spaces counts as empty. That isn't yet true of a badge:
  rows whose badge is "-" are taken for one worker's.
- *Alternation* drops and repeats no punch, and changes nothing but a direction that wasn't stated.
- *Pairing* puts each punch at one end of one shift, or on the unpaired list.

**It isn't proved that a punch has its true date,** only that it goes to the next morning by the next two
rules, or else by the one under "Where the brief was silent". That one is tested on days of under 24 hours,
in eight layouts. It can be a day out for a shift of 24 hours or more, for overtime that's written out of
order, and in a row with a punch missing.

**A row that's an arrival, a departure and separate breaks between them is read that way.** A break is a
departure with a later arrival in the next column of punches. The breaks' columns may stand anywhere, so long
as the arrival's is before the departure's, and breaks that just touch are separate. A time that's earlier
than the arrival is on the next morning, unless the row gives it a date of its own. It's proved that such a
row has just those times, and that none is listed as overlapping. That its shifts are just the time between
its breaks is only tested, on drawn days and nights.

**A row whose first arrival is blank doesn't shorten a whole night in the row before.** If its earliest time
would fall strictly between the first and last times of one of its badge's rows for the date before, the whole
row is on the next morning, unless its times have their own dates. That other row may have moved itself, and may
be anywhere in the file. An arrival that gives no punch, such as an unread 00:00, counts as blank.

It's proved that only a row with no first arrival and no dated time can move, by one day and as a whole. It's
also proved that, given each row's date and its first and last times, just the rows in the rule are picked.
Finding those three, moving the rows that are picked, and that the night before keeps its shifts are only tested.

**Times in an ignored column are counted in a warning, and add no hours until the auditor sets their
columns.** A file can't always say whether they're punches, totals or a timetable. A cell below the
headings counts if it has a time that the page can read, with or without a date, other than 00:00. The
warning is on the page, and on the printed and saved questions. Under **File**, each such column gives
its count, and stands out until she marks it "These times aren't punches", which takes it out of the
warning. She can undo that, and changing the column's role or opening a file clears it.

It's proved that each ignored column's count is right, and that the warning counts just the unmarked
columns that have times, and their total. When a mark is cleared is only tested. So is the rule that the
warning and the marks change no punch, shift or finding.

**A file that may have 12-hour times has a warning.** It's proved that this warning is given exactly when
there are punches, and all are from 01:00 to 12:59. That it changes no figure is only tested.

**A missing departure is never invented.** It's proved that a row gives no more punches than it has
filled times, and that every shift runs from a real arrival to a later real departure of the same badge.
None of that badge's punches lies between them, except for overlapping times, and no two of its shifts overlap.

**That no real shift is missed is only tested,** against a plain model. A claim does say so, but it uses the
code's own rule for which two punches can be paired, and would share a mistake in it. The reason that's
given for an unpaired punch is only tested too, apart from "Overlapping times". That matters because a
double tap is left out of the findings about unpaired punches.

**Where any other row's pairs overlap, only their earliest arrival and latest departure go on to be paired.**
A pair is an arrival with a later departure in the row's next column of punches. On a tie the leftmost
is used, and pairs that just touch don't overlap. So `08:00,17:02,17:00,21:00` is one shift of 13h. The
other punches are listed as "Overlapping times", each with its direction. Like double taps, they don't
count among the punches with no partner.

It's proved that a punch in such a row is listed as "Overlapping times" exactly when it's one end of a pair, and
either lies inside another pair in its row or repeats the same end of a pair on its left. That what's left is the
earliest arrival and the latest departure, and that a row of nothing but pairs loses none of their time,
are only tested.

**A time that a row gives as both an arrival and its departure never begins or ends a shift.** In a
row for a day, an arrival and the departure that follows it, on the same date and minute, are one
punch. It's listed as "Same time in and out", and counts among the punches with no partner. So a real
shift that's written this way, such as exactly 24 hours under one date, stays unpaired. It's proved
that every such pair in a row is joined and nothing else is, that alternation gives a direction only
to punches that have none, and that a joined punch can't be an end of a shift.

**A copied week is reported only if its punches can be shown side by side.** It's proved that the
evidence holds four or more different working days from each of two different weeks, whose shifts
match one for one, on the same weekday and minute, and that it leaves out no day that matches. That a
finding about copying has such evidence is checked whenever one is made. The search for copies is
only tested, against a plain search of every pair of weeks. Nothing proves that a match is more than
chance. How often chance is reported, and that pasted weeks are found, are tested on some 400 drawn months.

**A copied week's cards leave out no unpaired punch on the dates that they show.** Such a punch doesn't
stop two days from matching. It's proved that the list for a card's date has all of that badge's unpaired
punches on that date, marked as unpaired, and that only the paired punches of matching days are highlighted.

**No pattern is called proof of fraud.** None of this is proved. Whenever a finding is made, it's
checked that it asks a question, gives another explanation, and says neither "fraud" nor "proof". On
a month that has every kind of finding, it's tested that each is shown with the sentence that it isn't
proof, and without any of a list of accusing words. A new kind belongs in that month, which is in
site/src/troubled_month.tests.

**The questions name no badge.** That's only tested, on the same month: no badge is on the sheet or in
its download, and renaming the badges changes no word. The sheet does give the file's name, and a date
or a time in a question may still let the factory work out who is meant.

**Hours.** It's proved that:

- Each shift counts toward exactly one working day of its badge, and a badge's days never overlap. A
  day's total is its time on the clock, less its waiting and at most the meal break.
- Each working day counts toward exactly one week. A week begins on the auditor's weekday, and has all
  of its badge's days that began in it, and no others.
- A day or a week is picked out exactly when its total is over the limit, and a rest between two of a
  badge's days exactly when it's under the limit.
- Every day that's one too many in a row is picked out, and each stretch that's picked out is over the
  limit and has no day off.

Which shifts make a day, and how much of the meal comes off, are only tested, against a plain model
of all these rules. Fixed minutes, crowds and round minutes are only tested, by examples.

test/large_export.py puts 192,000 punches through the built page, which opens them in two or three
seconds. A timetable then takes about a second to apply. The script also tries a month of first and last
punches, of which 2% were forgotten, one with overtime in ignored columns, one whose overtime overlaps
every day, and one of nights with two breaks and some arrivals missing.

## The timetable and monthly overtime

The timetable has start bells and finish bells, which apply to every badge and date, a grace of 0 to 60
minutes, weekly rest days and holidays. A bad entry is refused with the reason, and changes nothing. The
timetable outlasts opening another file, but not a reload, and is stated wherever the limits are.

- **Waiting** runs from a working day's first arrival to a start bell that's at most the grace later, and
  to its last departure from a finish bell that's at most the grace earlier. The bell has to be within
  the punch's own shift, ends included, and the nearest is used. No minute is waiting twice.
- **A day's total** has its meal worked out first, and then its waiting taken off. Shifts, rests, days in
  a row, copies and the patterns in minutes go by the punches.
- **A day, a week or a month that's over its limit only with its waiting left in** is in a finding of its
  own, whose title ends "only if waiting counts". Month doesn't mark such a day as over.
- **Pile-ups** are looked for with waiting left in. Where a limit has none, they're looked for again with
  only the waiting before start bells taken off, and that title ends ", counted from the bell".
- **On a rest day or a holiday,** the working days that begin then are reported. So, separately, are the
  unpaired punches, apart from double taps and overlapping times. Month marks those dates.
- **A day's overtime** is its total beyond the regular hours, or all of it on a rest day or a holiday. It
  counts toward the calendar month of its first arrival. The monthly limit, of 0 to 300 hours, may be left
  blank, and is saved with the others. Month's Overtime column is for the whole file.

**No timetable changes a punch, a shift or what's unpaired, and a day's total and its waiting add up to
its total without one.** That's proved, for any punches, limits and timetable. So is the rule on waiting
above, and that no total goes below zero with a meal that the auditor can set.

**The timetable hides no long day, long week or pile-up that's found without it.** It's proved that a day or
a week that's over its limit with its waiting left in is picked out in just one way: as over the limit, or
as over "only if waiting counts". It's also proved that a pile-up with waiting left in is always found. The
second look, from the bell, is only tested.

**Rest days, holidays and monthly overtime.** It's proved that the working days and unpaired punches that
are picked out on rest days and holidays are just those in the rule above. It's proved that a badge's month
is picked out exactly when its overtime is over the limit, with the right amount, and that it's marked "only
if waiting counts" just when that's so. What calendar month a date is in is only tested, and so is reading
the timetable's form.

## The saved days

**Save the days** saves days.csv, whose headings are `Badge,Date,In,Out,On site,Worked,Waiting,Overtime`.
It has a row for each badge and date with an arrival under it, paired or not, and the button is disabled if there's
none. Badges come in the order that Month opens with, whatever its search, sorting or page, and each one's
dates are in order. No cell is blank.

- **A row for a day is saved whole,** under the date that it gives for its first punch, even if it has gone
  to the next morning. But a working day that runs on into another row goes with its first arrival, and keeps
  any unpaired punch that's inside it. Overlapping times are passed over, as they are in pairing.
- **With a row for each punch,** a working day is under its first arrival's date. An unpaired punch goes with
  the working day before it if it's under 3 hours after that day's end, or is a departure within the longest
  shift of that day's start. Any other is under its own date.
- **In** is the date's first arrival, **Out** is its last punch, and **On site** is the time between them.
- **If the last punch isn't a departure, Out is "No departure" and On site is "Unknown".** The ticket asks
  for the last punch in every row, but a missing departure is never invented, and that rule comes first.
  An earlier departure isn't used either, since the badge was there after it. Within the last minute, an
  arrival comes after a departure, and a punch that's neither comes before it.
- **Worked, Waiting and Overtime** are counted for each working day, as in Month, and added up if two are
  under one date. An unpaired punch adds nothing to them.

**Each badge's Worked and Overtime in the file add up to its figures in Month, to the minute.** That's
proved for any punches, limits and timetable. That every badge is saved once, in Month's order, is only tested.

**No row invents a departure.** It's proved that In is one of the badge's own arrivals, and that any Out is
one of its own departures, later than In.

**It isn't proved that In is the first arrival, or that Out is when the badge left.** The rule that picks Out
from a list of punches is proved, but not that a row uses it on the right punches. Those two cells, On site,
Waiting and which dates get a row are tested against a plain model, and on drawn rows with punches missing. When
the button is disabled is only tested too. test/large_export.py saves 48,000 rows in well under a second.

**Saving changes no figure or finding, and sends nothing anywhere.** The compiler checks that the function
that saves reaches nothing outside the page but the download. That no figure or finding changes is only tested.

## Where the brief was silent

The owner has decided these.

- **Some exports don't say in or out.** Their punches stay unpaired unless the auditor chooses to
  assume that they alternate, which the page and the questions then say. A stretch with an odd number
  of punches still stays unpaired. But if two are missing from one stretch, an arrival can be taken
  for a departure. Which direction each gets is only tested, against a plain model.
- **"The overtime limit"** means all three: where overtime begins, where it has to end, and the weekly
  limit. Pile-ups are looked for below each.
- **Two working days that begin on one date** count as two, both in a row and in a copied week.
- **The questions give the file's name.**
- **Another cell with a joined punch's minute** is still its own punch: `08:00,12:00,12:00,12:00` has a
  shift of 4h.
- **A joined punch** is neither an arrival nor a departure, so a crowd of them is counted by itself, as
  "lone punches".

The rest were decided like this.

- Times are those of the factory's wall clock. Seconds, time zones and daylight saving are ignored.
- In a row for a day that isn't just a day and its breaks, a time that's earlier than the row's first is
  on the next morning, so a lunch may be written after the departure. A plain punch time, or a departure
  after coming back in, is on the next morning if it's earlier than the time before it. If a row begins
  with a departure, a time that's up to 12 hours before that stays on the row's date.
- A time takes the nearest date on its left, or else the row's first. So an Out Date that stands
  before the arrival is guessed to be ignored.
- In a row for a day, 00:00 is listed as unread until the auditor says that it's a real punch. So
  is 12:00 AM, with or without a date. 24:00 and 00:00:37 are always punches.
- Columns are guessed from the headings and 500 rows. A row that has a filled cell beyond them gives
  its other punches, and is listed as unread. To have it read, add a heading for that cell to the file.
- The warning about ignored columns counts 24:00, and a time whose date can't be read. It doesn't count
  12:00 AM, which is 00:00, or what the page can't read as a time, such as 1730 or 17:30-22:00. Nor does
  it count a cell beyond the last column or on a line with a stray quote, whose line is listed as
  unread, or a time in a column that's read as the badge, a date, or in or out.
- The same time is joined only between columns that are read as an arrival and a departure. Headings
  such as First and Last are guessed to be plain punch times, so set those under **File**.
- Alternation leaves a stretch alone if any of its punches has a stated direction, or if one of its rows
  has a single time that's written twice.
- Of two arrivals or two departures in a row, the one that gives the shorter shift is used.
- Shifts make one working day if they're under 3 hours apart, or under 8 and begin on the same date.
  It counts toward the date and the week in which it began. A day off is 24 hours off the clock.
- An unpaired punch adds no hours and no working day, so the real totals may be higher.
- A holiday is written as 2026-11-10, since 10/11/2026 could be in either month. A bell at 24:00 is 00:00.
- With no timetable, neither the page nor the questions mention one, and nor is a blank monthly limit
  stated. Clearing the timetable puts the grace back to 15.
- A month's source rows are those of the days that had overtime. In a finding that ends "only if waiting
  counts", the amounts have their waiting left in.
- Each week that matches another is shown beside at least one of its matches, though not every pair
  is shown. Two copies that match only their original can put it in two findings.

| Pattern | It's reported when |
|-|-|
| Copied week | 4 or more days match shift for shift, and chance would give such a match in fewer than 1 file in 100, by the rough estimate below |
| Fixed minute | A badge begins, or ends, at least 5 days and 70% of its days on one minute |
| Crowd | 12 or more badges punch in one minute, 3 times as many as in any minute within 5 of it |
| Round minutes | At least 10 of a badge's punches, and 80% of them, end in 0 or 5 |
| Pile-up | 10 or more days end in the last 10 minutes up to a limit, 3 times as many as in the 10 on either side. For weeks it's 60 minutes |

A matching day's chance is how often its times turn up on the file's other weekdays, or if it's more, how
usual each of its minutes is on that date or on the two badges' other weekdays. The badges' habits don't
count for the first matching day, and days with wholly the same times don't count toward their date. The
estimate allows for which days might have matched, and for a third week that's just the same.

These thresholds are judgments, and have been tried only on made-up data. Times that were invented
with some scatter pass all of them. Pile-ups are counted over the whole file, so honest days near a
limit can hide a few trimmed ones.

## The code

In site/src, reading/ turns a file into punches, shifts/ rebuilds the hours, patterns/ searches them
and report/ puts the results into words and charts. None of those has a var or a view. audit.stet
holds the state, and views/ draws it. reading/meaning.stet says what a row means, for the claims on
reading, shifts/hides_nothing.stet compares the hours with a timetable and without, and
report/adds_up.stet compares the saved days with Month. To check it all,
run `stet prove --thorough` and `stet test --thorough --scripts`.

The page uses Stet's look, data_table, uploads, icons, tabs, dialog, toasts, tooltips and combobox.
It leaves diff_view, which marks what differs where a copied week needs what matches; code_view, which
shows a run of lines where a finding's are scattered; and panes, since the list of findings needs no resizing.
