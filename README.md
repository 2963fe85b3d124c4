# Time Clock Export Examiner

This page is for an auditor who has been handed a month of a factory's clock punches. It rebuilds the
shifts, checks the hours against your limits and the factory's timetable, and shows patterns that suggest
the hours were typed in, copied or trimmed. Each finding opens onto the file's own lines, and suggests a
question for management. The file stays in the browser's tab, and only your limits are saved.

It's written in Stet, whose pages are experimental. This one has been tried only in Chromium.

## Examining an export

Run this in the project's folder, and open the address that it prints.

```sh
stet run --watch
```

Paste these lines into a file called punches.csv, and drop that file on the page.

```csv
Badge,Date,In,Out
7,2026-11-02,07:58,17:03
7,2026-11-03,07:56,19:31
8,2026-11-02,21:57,06:04
8,2026-11-03,22:01,
```

With the example limits that the page starts with, it shows these totals.

```text
2 Nov 2026 to 3 Nov 2026 · 2 badges · 28h 47m worked
7 punches = 2 × 3 shifts + 1 unpaired
```

**Findings** has two entries, and each opens onto its account, a question and its source rows.

| Finding | Its account |
|-|-|
| 1 working day over 10h | The longest was 11h 35m, on Tue 3 Nov. The limit is 8h plus 2h of overtime. |
| 1 punch with no partner | The file has 1 arrival with no departure. Tue 3 Nov has 1 of them. They add no hours, so the real totals may be higher. |

**Shifts** has the three rows below, and **Unpaired** lists badge 8's 22:01 on Tue 3 Nov as "No departure".

| Badge | Date | In | Out | Kind | Length | Lines in the file |
|-|-|-|-|-|-|-|
| 7 | Mon 2 Nov | 07:58 | 17:03 | Same day | 9h 05m | 2 |
| 7 | Tue 3 Nov | 07:56 | 19:31 | Same day | 11h 35m | 3 |
| 8 | Mon 2 Nov | 21:57 | 06:04 | Overnight | 8h 07m | 4 |

To see the patterns too, reload the page and choose **Try a sample month**. With a factory's own file, go
through these steps.

1. Drop one CSV or tab-separated export on the page. It may have a row for each punch or for each day. Save
   an Excel workbook as CSV first.
2. Check the guessed columns under **File**, which shows the first three filled cells of each.
3. Enter your own limits under **Set limits**. If the factory gives its bells, rest days and holidays, enter
   them under **Set timetable**.
4. Go through **Findings**, with [what can mislead you](#what-can-mislead-you) in mind. **Month** has a tile
   for each badge and date, and a badge's number opens its timeline.
5. Choose **Save the days** under **Month** for a spreadsheet to set beside the payslips. It names badges,
   so keep it to yourself.
6. Print or save the **Questions** for the factory.

## What is proved, and what is only tested

In short, it's proved that no punch is lost or used twice, that no departure is invented, that each working
day is held to your limits, and that a copied week's evidence really matches. It isn't proved that the file
was understood, that a punch has its true date, or that a pattern is more than chance.

A proof holds for every input, while a test tries only some. The proofs cover the page's steps one at a
time, such as reading a row or picking out the days that are over a limit. **These parts are only tested,
whatever the subject:**

- The page guesses the columns and the order of dates, splits lines into cells, and reads dates and times.
- It hands each step the last one's answer, along with your limits and timetable.
- It turns what's picked out into findings and warnings, with their words and figures.
- It draws, searches, prints and writes files.

| Subject | What is proved | What is only tested |
|-|-|-|
| [Reading](#reading-a-file) | Each line gives just the punches that its cells say, or is listed as unread, or is blank. No row gives more punches than it has filled times. | Only the parts above are left to tests. |
| [Dates](#which-date-a-time-is-on) | A time goes to the next morning only by the three rules. Just the rows in the third are picked, given each row's date and its first and last times. A row moves by one day, and as a whole. | The rules give the true date, on days of under 24 hours in eight layouts. A day's shifts are just the time between its breaks. For the third rule, each row's date and times are found, the picked rows are moved, and the night before keeps its shifts. |
| [Overlaps](#overlapping-times) | Just the punches in the rule are listed as overlapping. | What's left is the earliest arrival and the latest departure, and a row of nothing but pairs loses none of their time. |
| [The same time in and out](#the-same-time-in-and-out) | Every such pair is joined, nothing else is, and a joined punch is never an end of a shift. | Only the parts above are left to tests. |
| [Pairing](#pairing) | Every punch is in exactly one shift or is listed as unpaired. Every shift runs between two real punches, as the rule says. | No real shift is missed, and each unpaired punch has the right reason, apart from "Overlapping times", which is proved. |
| [Alternation](#alternation) | It drops and repeats no punch, and changes nothing but a direction that wasn't stated. | Each punch gets the right direction. |
| [Warnings](#warnings) | Each ignored column's count is right, and so are the warning's figures. The 12-hour warning is given exactly when the rule says. | Marks are cleared when they should be, and no warning or mark changes a punch, a shift or a finding. |
| [Hours](#hours-and-your-limits) | Each shift is in one working day, and each day is in the right week. A badge's days never overlap. A day loses no more than its waiting and the meal. Just the long days, long weeks, short rests and stretches with no day off are picked out. | The right shifts make a day, and the right part of the meal comes off. |
| [The timetable](#the-timetable) | Waiting follows its rule, and changes no punch or shift. A day's total and its waiting add up to its total without a timetable, and no total goes below zero with a meal that you can set. No long day, long week or pile-up is hidden. Just the right days and punches are picked out on rest days and holidays. | The form is read rightly, and a pile-up is found from the bell. |
| [Monthly overtime](#overtime) | Just the months over the limit are picked out, with the right amounts, and are marked "only if waiting counts" just when that's so. | Each date is put in the right calendar month. |
| [Copied weeks](#copied-weeks) | The evidence has every matching day of two different weeks, and at least four. A card's list has all of its badge's unpaired punches on that date, and highlights only matching days' punches. | The search finds what a plain search of every pair of weeks does. How often chance is reported, and that pasted weeks are found, are tested on some 400 drawn months. |
| [Other patterns](#patterns) | A pile-up with waiting left in is always found. | Fixed minutes, crowds and round minutes are tested by examples. |
| [Findings and questions](#findings-and-questions) | Nothing is proved. | On a month with every kind of finding, none has an accusing word, each says that it isn't proof, no badge is on the sheet or in its download, and renaming the badges changes no word. |
| [The saved days](#the-saved-days) | Each badge's Worked and Overtime add up to Month's. In is one of its own arrivals, and any Out is one of its own later departures. The compiler checks that saving reaches nothing outside the page but the download. | In is the first arrival, Out is when the badge left, and On site, Waiting and the dates are right. Every badge is saved once, in Month's order. The button is disabled when it should be, and saving changes no figure or finding. |

A few of those need a word more.

- Whenever a finding is made, the page checks that it asks a question, gives another explanation, and says
  neither "fraud" nor "proof". It also checks that a finding about copying has weeks to show side by side.
- A claim does say that no real shift is missed, but it uses the code's own rule for which two punches can
  be paired, and would share a mistake in it. An unpaired punch's reason matters because some are left out
  of findings.
- The rule that picks Out from a list of punches is proved, but not that a saved row uses it on the right
  punches.
- Pairing, alternation, hours and the saved days are each tested against a plain model of their rules.

test/large_export.py puts 192,000 punches through the built page, which opens them in two or three seconds.
A timetable then takes about a second to apply, and 48,000 days are saved in well under one. The script also
tries a month of first and last punches, of which 2% were forgotten, one with overtime in ignored columns,
one whose overtime overlaps every day, and one of nights with two breaks and some arrivals missing.

## The rules

### Reading a file

- Times are those of the factory's wall clock. Seconds, time zones and daylight saving are ignored.
- Columns are guessed from the headings and 500 rows.
- Each line below the headings is blank, gives a punch, or is listed as unread. In a row with a badge, each
  time that can be read gives one punch, with the row's badge and line and the cell's date, time and
  direction. There are no other punches, and only [the same time in and out](#the-same-time-in-and-out)
  turns two times into one.
- A line is listed as unread if it has a filled time that gives no punch. So is a line above the headings
  with a time in a column of punches, unless it has a stray quote.
- A row that has a filled cell beyond the last column gives its other punches, and is listed as unread. To
  have that cell read, add a heading for it to the file.
- Apart from a badge, a cell of only dashes, colons and spaces counts as empty.
- In a row for a day, 00:00 is listed as unread until you say that it's a real punch. So is 12:00 AM, with
  or without a date. 24:00 and 00:00:37 are always punches.

### Which date a time is on

A time takes its own cell's date, or else the nearest date on its left, or else the row's first. So an Out
Date that stands before the arrival is guessed to be ignored. In a row for a day, three rules can then put a
time on the next morning, and each overrules those before it.

1. **A time that's earlier than the row's first is on the next morning,** so a lunch may be written after
   the departure. A plain punch time, or a departure after coming back in, is on the next morning if it's
   earlier than the time before it. If a row begins with a departure, a time that's up to 12 hours before
   that stays on the row's date.
2. **A row that's an arrival, a departure and separate breaks between them is read that way.** A break is a
   departure with a later arrival in the next column of punches. The breaks' columns may stand anywhere, so
   long as the arrival's is before the departure's, and breaks that just touch are separate. A time that's
   earlier than the arrival is on the next morning, unless the row gives it a date of its own.
3. **A row whose first arrival is blank doesn't shorten a whole night in the row before.** If its earliest
   time would fall strictly between the first and last times of one of its badge's rows for the date before,
   the whole row is on the next morning. That other row may have moved itself, and may be anywhere in the
   file. An arrival that gives no punch, such as an unread 00:00, counts as blank. A row never moves if any
   of its times has a date of its own.

### Overlapping times

**Where a row's pairs overlap, only their earliest arrival and latest departure go on to be paired.** A pair
is an arrival with a later departure in the row's next column of punches. On a tie the leftmost is used, and
pairs that just touch don't overlap. So `08:00,17:02,17:00,21:00` is one shift of 13h. A row that's read as
a day and its breaks has no overlaps.

The other punches are listed as "Overlapping times", each with its direction. Those are the ends of a pair
that lie inside another pair in the row, or that repeat the same end of a pair on their left.

### The same time in and out

**A time that a row gives as both an arrival and its departure never begins or ends a shift.** In a row for
a day, an arrival and the departure that follows it, on the same date and minute, are joined into one punch.
It's listed as "Same time in and out", and counts among the punches with no partner. So a real shift that's
written this way, such as exactly 24 hours under one date, stays unpaired.

- Times are joined only between columns that are read as an arrival and a departure. Headings such as First
  and Last are guessed to be plain punch times, so set those under **File**.
- Another cell with the same minute is still its own punch, so `08:00,12:00,12:00,12:00` has a shift of 4h.
- A joined punch is neither an arrival nor a departure, so a crowd of them is counted by itself, as "lone
  punches".

### Pairing

- **Every punch is used in exactly one shift, or listed as unpaired.** Between them, **Shifts** and
  **Unpaired** hold every punch.
- **A missing departure is never invented.** Every shift runs from a real arrival to a later real departure
  of the same badge. None of that badge's punches lies between them, except for overlapping times, and no
  two of its shifts overlap.
- Of two arrivals or two departures in a row, the one that gives the shorter shift is used.
- Double taps and overlapping times are left out of the findings about unpaired punches.
- An unpaired punch adds no hours and no working day, so the real totals may be higher.

### Alternation

Some exports don't say in or out. Their punches stay unpaired unless you choose to assume that they
alternate, which the page and the questions then say. A stretch of punches is still left alone if it has an
odd number of them, if any of them has a stated direction, or if one of its rows has a single time that's
written twice.

### Warnings

Warnings are on the page, and on the printed and saved questions. They change no punch, shift, figure or
finding.

**Times in an ignored column are counted in a warning, and add no hours until you set their columns.** A
file can't always say whether they're punches, totals or a timetable.

- A cell below the headings counts if it has a time that the page can read, with or without a date, other
  than 00:00 or 12:00 AM. So 24:00 counts, and so does a time whose date can't be read.
- A cell beyond the last column, or on a line with a stray quote, doesn't count, since its line is listed as
  unread. Nor does a time in a column that's read as the badge, a date, or in or out.
- Under **File**, each such column gives its count, and stands out until you mark it "These times aren't
  punches". The warning counts just the unmarked columns that have times, and their total. You can undo a
  mark, and changing the column's role or opening a file clears it.

**A file that may have 12-hour times has a warning.** It's given exactly when there are punches, and all are
from 01:00 to 12:59.

### Hours and your limits

- Shifts make one working day if they're under 3 hours apart, or under 8 and begin on the same date. The day
  counts toward the date and the week in which it began, and a week begins on the weekday that you choose.
- Two working days that begin on one date count as two, both in a row and in a copied week.
- A day's total is its time on the clock, less at most the meal break, and then less its waiting.
- A day or a week is reported exactly when its total is over the limit, and a rest between two of a badge's
  days exactly when it's under the limit.
- A stretch is reported if it has more days in a row than the limit, with no day off. A day off is 24 hours
  off the clock.

### The timetable

The timetable has start bells and finish bells, which apply to every badge and date, a grace of 0 to 60
minutes, weekly rest days and holidays. A bell at 24:00 is 00:00. A holiday is written as 2026-11-10, since
10/11/2026 could be in either month. A bad entry is refused with the reason, and changes nothing.

The timetable outlasts opening another file, but not a reload, and clearing it puts the grace back to 15.
It's stated wherever the limits are, and with no timetable, neither the page nor the questions mention one.

- **Waiting** runs from a working day's first arrival to a start bell that's at most the grace later, and to
  its last departure from a finish bell that's at most the grace earlier. The bell has to be within the
  punch's own shift, ends included, and the nearest is used. No minute is waiting twice.
- **No timetable changes a punch, a shift or what's unpaired.** Rests, days in a row, copies and the
  patterns in minutes go by the punches too.
- **A day, a week or a month that's over its limit only with its waiting left in** is in a finding of its
  own, whose title ends "only if waiting counts", and whose amounts have their waiting left in. Month
  doesn't mark such a day as over.
- **Pile-ups** are looked for with waiting left in. Where a limit has none, they're looked for again with
  only the waiting before start bells taken off, and that title ends ", counted from the bell".
- **On a rest day or a holiday,** the working days that begin then are reported. So, separately, are the
  unpaired punches. Month marks those dates.

### Overtime

- A day's overtime is its total beyond the regular hours, or all of it on a rest day or a holiday. It counts
  toward the calendar month of its first arrival.
- A badge's month is reported exactly when its overtime is over the monthly limit, and its source rows are
  those of the days that had overtime.
- The monthly limit is from 0 to 300 hours, and is saved with the others. It may be left blank, and then
  isn't stated.
- Month's Overtime column is for the whole file.

### Patterns

| Pattern | It's reported when |
|-|-|
| Copied week | 4 or more days match shift for shift, and chance would give such a match in fewer than 1 file in 100. |
| Fixed minute | A badge begins, or ends, at least 5 days and 70% of its days on one minute. |
| Crowd | 12 or more badges punch in one minute, 3 times as many as in any minute within 5 of it. |
| Round minutes | At least 10 of a badge's punches, and 80% of them, end in 0 or 5. |
| Pile-up | 10 or more days end in the last 10 minutes up to a limit, 3 times as many as in the 10 on either side. For weeks it's 60 minutes. |

Pile-ups are looked for below three limits: where overtime begins, where it has to end, and the weekly
limit.

### Copied weeks

**A copied week is reported only if its punches can be shown side by side.** The evidence holds different
working days from each of two different weeks, whose shifts match one for one, on the same weekday and
minute. It leaves out no day that matches.

- An unpaired punch doesn't stop two days from matching. The cards show every unpaired punch of their badge
  on their dates, marked as unpaired, and highlight only the paired punches of matching days.
- Each week that matches another is shown beside at least one of its matches, though not every pair is
  shown. Two copies that match only their original can put it in two findings.

Chance is estimated roughly, in two ways, and a match has to be unlikely by both.

1. The first takes each matching day's chance to be how often its times turn up on the file's other
   weekdays.
2. The second takes that or, if it's more, how usual each of the day's minutes is on that date or on the two
   badges' other weekdays. The badges' habits don't count for the first matching day, and days with wholly
   the same times don't count toward their date. It also allows for which days might have matched, and for a
   third week that's just the same.

### Findings and questions

- **No pattern is called proof of fraud.** Each finding asks a question, gives another explanation, and is
  shown with the sentence that it isn't proof.
- **The questions name no badge,** since the factory knows whose each one is. They do give the file's name.
- With no question chosen, the sheet still gives the limits, the timetable and any warnings.
- In **Shifts**, **Unpaired** and any source rows, a search for `Wed 18 Nov` or `18 Nov` gives just that
  date's rows, and `Sun` gives that weekday's. Capitals and full names work too, and other words narrow the
  search.

### The saved days

**Save the days** saves days.csv, whose headings are `Badge,Date,In,Out,On site,Worked,Waiting,Overtime`. It
has a row for each badge and date with an arrival under it, paired or not, and the button is disabled if
there's none. Badges come in the order that Month opens with, whatever its search, sorting or page, and each
one's dates are in order. No cell is blank. Saving changes no figure or finding, and sends nothing anywhere.

- **A row for a day is saved whole,** under the date that it gives for its first punch, even if it has gone
  to the next morning. But a working day that runs on into another row goes with its first arrival, and
  keeps any unpaired punch that's inside it. Overlapping times are passed over, as they are in pairing.
- **With a row for each punch,** a working day is under its first arrival's date. An unpaired punch goes
  with the working day before it if it's under 3 hours after that day's end, or is a departure within the
  longest shift of that day's start. Any other is under its own date.
- **In** is the date's first arrival, **Out** is its last punch, and **On site** is the time between them.
- **If the last punch isn't a departure, Out is "No departure" and On site is "Unknown".** An earlier
  departure isn't used, since the badge was there after it. Within the last minute, an arrival comes after a
  departure, and a punch that's neither comes before it.
- **Worked, Waiting and Overtime** are counted for each working day, as in Month, and added up if two are
  under one date. Each badge's Worked and Overtime add up to its figures in Month, to the minute.

## What can mislead you

These include all of the bugs that are known.

### Columns and cells

- **A wrong guess at a column has no warning, so check File first.** A Joining Date may be taken for the
  date, and if 1 means in and 0 means out, days become nights.
- **A timetable's columns may be guessed to be punches,** such as Sch In, Roster In or Rounded In. Until
  they're ignored under **File**, an absent worker has hours, and a missing departure is filled in.
- **The leftmost time may be the wrong one.** If the guessed In or out column has any word that's guessed to
  mean in or out, even a single "W/O", only the leftmost column of punch times is guessed. The others are
  ignored, with the usual warning. So if an upload time comes first, change them under **File**.
- **The arrow keys can unset the badge column.** Arrowing through a column's closed list under **File**
  passes Badge, and takes that role from the real column without saying so. Set it again.
- **The warning about ignored times doesn't cover them all.** It leaves out 1730 and 17:30-22:00, so such
  overtime is lost in silence. It also leaves out a "Shift Out" column that's guessed to be In or out, which
  happens if no arrival or departure is found.
- **AM or PM has to be in the time's own cell.** With those in columns of their own, 8:00 AM to 10:00 PM is
  2h, and without them `7:30,3:15` is 19h 45m. The 12-hour warning goes if even one punch is read as a time
  outside its hours, and a file of real mornings has it too.
- **Rows whose badge is "-" are taken for one worker's,** so they can make a shift or a breach that nobody
  worked.

### Nights and dates

- **A row with no first arrival can be a day out,** since the file can't settle its date. After a day off,
  or a night that ended earlier, it stays a day early, and may end that night's open shift. If it moves when
  it shouldn't, it can cut short the next date's day. If it can't move because its times have their own
  dates, it can cut a night short.
- **Other times can be a day out too.** That can happen in a shift of 24 hours or more, in overtime that's
  written out of order, and in a row with any punch missing.
- **An Out Date is used only if it stands between the arrival and the departure.** Anywhere else, a shift of
  30h is read as 6h with no warning, even where **File** shows that column as a date.
- **A night in two rows under one date is two days.** `20:00,00:30` and `01:00,07:30` are then 4h 30m and 6h
  30m, and not one night of 11h, with no warning or finding.
- **Working through the night can take findings away.** If Saturday ends under 3 hours before Sunday's
  shift, the two are one working day, which is reported as long. The short rest, the missing day off and the
  work on a rest day aren't, and Sunday has no hours in Month and no saved row.

### Breaks and overtime in a row

- **Two breaks can lose hours if the row has anything else wrong with it,** such as a missing punch, breaks
  that overlap or one of no length, or if overtime follows breaks that are written after the departure. The
  row then goes by the rules on overlaps and the next morning. So a Tea Out at 10:00 that's written after
  lunch is the next day's, and the work between two breaks can be lost with no warning.
- **Overtime before the day is read as the next morning's,** if it's written after the day with no date of
  its own. So `08:00,17:00,06:00,08:02` has no overlap, and its 11h show as 9h and 2h 02m.
- **Only whole pairs in one row are taken to overlap.** With `08:00,17:02` in one row and `17:00,21:00` in
  another, the day is 2m and has two punches with no partner. With half a pair, as in `08:00,,17:00,21:00`,
  it's 4h, and in `08:00,17:02,17:00,` it's 2m.
- **Unused overtime cells can wipe out a day.** `08:00,17:02,17:00,17:00` is 0h worked, with three punches
  that have no partner.

### Missing punches

- **A lone punch isn't a day at work.** Thirteen days in a row with no departure on the Sunday give "1 punch
  with no partner", and no stretch without a day off. If Sunday is a rest day in the timetable, that punch
  has a finding of its own, but it still adds no hours or overtime. Deleting both punches leaves no trace.
- **An IN row and an OUT row in one minute are two punches,** since joining them would be a guess too. Such
  rows at 17:03 and at 07:51 the next day make a night of 14h 48m that nobody may have worked.
- **Alternation can take an arrival for a departure,** if two punches are missing from one stretch.

### The timetable, Month and your tabs

- **A false timetable turns work into waiting.** If work really begins at 07:45 and the factory says 08:00,
  that quarter of an hour comes off every day, and a finish bell that's too early does the same. The hours
  worked and the overtime are then too low, Month marks fewer days, and real breaches are found "only if
  waiting counts". A false start bell can also make up a pile-up that's counted from the bell, or keep one
  from being found. Work on a rest day or holiday that's left out is taken for an ordinary day's, with less
  overtime, and no finding says so. So check the timetable with workers.
- **A shift is on the date of its first punch, even if that's only waiting.** With a bell at 00:00 and
  Sunday as a rest day, Sunday's `23:55,08:00` is all overtime, while Saturday's has no overtime and no
  finding.
- **Month can color a date as overtime when it has none,** if two working days begin on it. Its Overtime
  column is right.
- **Limits that are set in one tab change every other at once.** With two factories open under different
  laws, check each one's line of limits.

### Patterns that are seen or missed

- **The thresholds are judgments,** and have been tried only on made-up data. Times that were invented with
  some scatter pass all of them.
- **Chance can pass for a copied week.** On made-up honest months with usual arrival times, a half day or
  each date's own overtime, under 1 file in 100 has such a finding. It's about 2 in 100 if each worker also
  has her own five minutes to leave in, 5 if both are three minutes, and 10 if workers with usual times
  change shift every week. It's likely if a weekday has its own hours and everyone's times that day are just
  the same. People who travel and punch together aren't allowed for at all.
- **Some copies go unseen.** A copy is missed if fewer than 4 of its days still match to the minute, or if
  chance could have made it. The larger and more punctual the factory, the more days have to match: with
  2,000 badges whose two punches each vary over 10 minutes, it takes all six. With 300 whose punches vary
  over 3 minutes, even a whole week is often missed. Nor is a week reported if its badges keep those times
  every day, though that gives a finding about a fixed minute.
- **Pile-ups go by a day's length,** and not by the time of day. If people arrive from 07:30 to 07:59, and
  every departure is cut to just before 18:00, no pile-up is found. A start bell at 08:00 lets it be found,
  but only among those who arrive within the grace.
- **Honest days near a limit can hide a few trimmed ones,** since pile-ups are counted over the whole file.

### What you save or hand over

- **A question may still point to a worker.** A date or a time in it may let the factory work out who is
  meant.
- **With a row for each punch, the saved days can split a night, or join two.** If a night lacks its first
  arrival or its first departure, the rest of it is under the next date, where On site runs on to the end of
  the next night. So it does from a lone arrival that's 3 hours or more after a night's end. One that's
  sooner gives a finished night "No departure", and the next day's lone departure may be taken for its Out.
- **The saved days can say "No departure" for a day that has one.** That happens if it's too long to pair,
  as `08:00,05:00` is, and it's then saved with 0:00 worked. With a row for each punch, it also happens if
  the next day's arrival is tapped at both 23:59 and 00:00, which can add a false row too.
- **A saved date isn't always Month's.** A night in one row is saved under that row's date, but if only its
  part after midnight is paired, Month and the timeline have those hours on the next date.
- **The saved days don't give the limits, the timetable or the warnings,** or say that alternation was
  assumed, so they give hours as fact that may be incomplete or guessed. Badges are saved as they're
  written, so a spreadsheet may turn 007 into 7, or garble letters outside ASCII, unless the file is
  imported as UTF-8 text.

## The code

In site/src, reading/ turns a file into punches, shifts/ rebuilds the hours, patterns/ searches them and
report/ puts the results into words and charts. None of those has a var or a view. audit.stet holds the
state, and views/ draws it.

- reading/rows.stet gives the order in which a row's times get their dates, and patterns/chance.stet has the
  whole estimate of chance.
- reading/meaning.stet says what a row means, for the claims on reading. shifts/hides_nothing.stet compares
  the hours with a timetable and without, and report/adds_up.stet compares the saved days with Month. Keep
  those, and the plain models in the tests, apart from the code that they check.
- page_helpers.tests has what the page's tests share. A new kind of finding belongs in troubled_month.tests,
  so that its wording is checked.

To check it all, run `stet prove --thorough` and `stet test --thorough --scripts`.

The page uses Stet's look, data_table, uploads, icons, tabs, dialog, toasts, tooltips and combobox. It
leaves diff_view, which marks what differs where a copied week needs what matches; code_view, which shows a
run of lines where a finding's are scattered; and panes, since the list of findings needs no resizing.
