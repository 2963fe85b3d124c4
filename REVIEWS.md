# Reviews

Since these were written, bugs 1 to 3 of each review have been fixed, and the first review's question 2 has
been answered. The owner has let the rest stand for now, and README.md gives them as limits.

## 8 January 2027, of commit 287eaa4

I ran the built page in Chromium, with the example limits unless a case says otherwise. I tried the
limits in README.md, odd encodings and headings, the same export twice, dates from 1970 to 9999, bad
limits, saving twice, replacing the file, and printing. Months of 2,000 badges, with up to 192,000
punches, opened in 1 to 7 seconds. On 40 drawn files with a timetable, the shifts, the counts of
breaches, Month, and the saved Worked, Waiting and Overtime all agreed with a model of my own. No proved
rule failed, and nothing panicked.

### Bugs, worst first

**1. An honest factory with a half day on Saturday is told that it has copied weeks.** In this month,
every time is drawn by itself, so nothing is copied:

    import random
    rng = random.Random(0)
    print("Badge,Date,In,Out")
    for badge in range(2000):
        for day in (d for d in range(2, 29) if d % 7 != 1):
            finish = 13 if day % 7 == 0 else 17
            print(f"{badge},2026-11-{day:02},07:5{rng.randrange(10)},{finish}:0{rng.randrange(10)}")

- *Right:* no finding about copying. README.md says that chance gives one in fewer than 1 file in 100,
  by a rough estimate.
- *Seen:* "2 badges share the week of 16 Nov", twice. The first is badges 242 and 759. Each says that the
  times are "too rare in this file for chance to be a likely cause", and asks management whether one
  person can punch for another. Of seeds 0 to 9, nine gave such findings, and one gave seven. So did all
  ten with 300 badges and times that vary over 6 minutes. With Saturday ending at 17:00 like the other
  days, none of the first ten did, and one of the second.

**2. A morning break that's written after lunch wipes out the day.** Under
`Badge,Date,In,Lunch Out,Lunch In,Tea Out,Tea In,Out`, the rows are
`7,2026-11-02,08:00,12:00,13:00,10:00,10:15,21:00` and the same on 3 November.

- *Right:* two days of 11h 45m, and "2 working days over 10h". Every punch is there, and each column is
  guessed rightly.
- *Seen:* 2h worked in all, with no warning and no day over the limit. The only shift is from 08:00 to
  10:00 on 3 November, and its departure is 2 November's Tea Out. Eight punches are "Overlapping times".
  This follows README.md's rule on the next morning, but its limit on two breaks covers only those that
  are written after the departure.

**3. The saved Out is too early if the last departure is unpaired and past midnight.** Under
`Badge,Date,In,Out,In,Out`, the row is `7,2026-11-02,08:00,17:00,,01:00`: a worker forgot to punch back
in for overtime.

- *Right:* Out 01:00 and On site 17:00. The ticket says that Out is when the badge left, and README.md
  that an earlier departure isn't used if the badge was there after it. With 23:00 in place of 01:00,
  Out is 23:00.
- *Seen:* `7,2026-11-02,08:00,17:00,9:00,9:00,0:00,1:00`, which looks like an ordinary day. The 01:00
  is nowhere in days.csv. The night `21:00,01:00,,06:00` is likewise saved as leaving at 01:00.
  README.md's limit speaks only of nights, and doesn't say that a departure is lost.

**4. A double tap across midnight gives a finished day "No departure".** Under
`Badge,Date,Time,Direction`, badge 7 has IN 00:00, OUT 08:00 and IN 23:59 on 2 November, and then
IN 00:00 and OUT 08:00 on the 3rd.

- *Right:* 2 November is saved with Out 08:00 and On site 8:00. The page itself lists 23:59 as a double
  tap of the next day's arrival, and finds no punch missing.
- *Seen:* `7,2026-11-02,00:00,No departure,Unknown,8:00,0:00,0:00`. Without the first two punches, there's
  a false row, `7,2026-11-02,23:59,No departure,Unknown,0:00,0:00,0:00`.

**5. Rows with a dash for a badge are taken for one worker's.** Under `Badge,Date,Time,Direction`, the
rows are `-,2026-11-02,06:00,IN` and `-,2026-11-02,22:00,OUT`.

- *Right:* both are unread, as "No badge", as they are if the cell is blank. README.md says that a cell
  of only dashes is empty, and nothing says that these two are the same person.
- *Seen:* a shift of 16h for badge "-", and "1 working day over 10h", with no warning.

**6. Month colors a date as overtime when it has none.** This is the ticket's case 4:
`7,2026-11-02,01:00,06:00` and `7,2026-11-02,18:00,23:30`.

- *Right:* the color of "Regular hours", since these are two working days, of 5h and 5h 30m.
- *Seen:* the tile has the full color of "Overtime", while Overtime is 0h beside it and 0:00 in days.csv.

### For the owner to decide

I saw each of these. They follow README.md, but could mislead an auditor.

1. **Should a stated Out Date be used wherever it stands?** Under `Badge,In Date,Out Date,In,Out`, the row
   `7,2026-11-02,2026-11-03,08:00,14:00` is 30h, but is read as 6h, with no warning or finding. So it is
   under `Badge,In Time,In Date,Out Time,Out Date`, where File even shows Out Date as being read.
2. **Should the saved days keep a night together when one of its punches is missing?** After
   `21:00,01:00,01:30,` or `21:00,,01:30,06:00`, the next night is saved with In 01:30 and On site 28:30.
   The second also moves 4h 30m into that next night's row.
3. **Should a day that's too long to pair be saved as "No departure"?** `08:00,05:00` is, with 0:00
   worked, though the file has its departure. These may be the longest days of all.
4. **Should days.csv carry the warnings?** It doesn't say that lines were unread, that overtime columns
   were ignored or that alternation was assumed. A night worker's 06:00 and 22:00 on two dates alternate
   into two days of 16h, which the file gives as fact.
5. **Should a doubtful guess have a warning?** Under `Badge,Date,Joining Date,In,Out`, all of a badge's
   days fall on its joining date. If 1 means in and 0 means out, days from 08:00 to 17:00 become nights
   of 15h. Both can be put right under File, but the page opens on Findings.
6. **Should unused overtime cells break a day?** Under `Badge,Date,In,Out,OT In,OT Out`,
   `08:00,17:02,17:00,17:00` is 0h worked and "3 punches with no partner".

The limits that you've already let stand are as README.md gives them. Three lose hours or hide a long day
with no warning or finding at all: two breaks after the departure (11h 45m shown as 7h 45m), overtime
before the day, and overtime written as `17:30-22:00`.

## 8 January 2027, second review, of commit 81ed170

The code is as it was for the review above, so its bugs and questions stand, and aren't repeated. I drove
the built page in Chromium with real clicks and keys, with the example limits unless a case says otherwise.
I tried the tables' searches and pages, both forms, correcting the columns, two tabs, blocked storage,
nights with a punch missing, work through midnight, and other kinds of honest factory.

On 40 drawn files, the fixed minutes, crowds, round minutes and daily pile-ups agreed with a model of my
own, and all 14,852 saved source rows matched the file's lines. Wholly copied or typed months of 2,000
badges, with up to 4,000 findings, opened in under 5 seconds. No proved rule failed, and nothing panicked.

### Bugs, worst first

**1. An honest factory whose workers each have a usual time to arrive is told that it has copied weeks.**
Nothing is copied in this month. Unlike bug 1 above, every weekday has the same hours.

    import random
    rng = random.Random(0)
    print("Badge,Date,In,Out")
    for badge in range(300):
        habit = rng.randrange(30, 56)
        for day in (d for d in range(2, 29) if d % 7 != 1):
            print(f"{badge},2026-11-{day:02},07:{habit + rng.randrange(5)},17:0{rng.randrange(5)}")

- *Right:* no finding about copying. README.md says that chance gives one in fewer than 1 file in 100, by
  a rough estimate, and warns only of a weekday that has its own hours.
- *Seen:* "2 badges share the week of 9 Nov", for badges 187 and 285, and another for 23 Nov. The times are
  called "too rare in this file for chance to be a likely cause". All of seeds 0 to 9 gave from one to four
  such findings, and three did with 100 badges. With `habit` drawn afresh each day, none of the ten did.

**2. A night with no arrival cuts short the night before it, and hides a breach.** Under
`Badge,Date,In,Out`, the rows are `7,2026-11-02,20:00,09:00` and `7,2026-11-03,,06:00`.

- *Right:* the first row has both its punches, so it's a night of 13h, with "1 working day over 10h", as it
  is by itself. The 06:00 is the punch with no arrival.
- *Seen:* one shift of 10h, from line 2's arrival to line 3's departure, and no day over the limit. The real
  09:00 is listed as "No arrival", and the only finding is "1 punch with no partner". days.csv has
  `7,2026-11-02,20:00,06:00,10:00,10:00,0:00,2:00`. README.md says that a row that begins with a departure
  can be a day out, but not that it can change another row's hours.

**3. Searching for a date as the page writes it finds nothing, or the wrong rows.** Open the sample month.

- *Right:* a search finds the rows that show its words. Findings and tables all write dates as "Wed 18 Nov".
- *Seen:* "24 working days over 10h" names Wed 18 Nov, and its source rows show that date, but searching them
  for `Wed 18 Nov` finds none. Nor does `Tue 3 Nov` in Unpaired. In Shifts, `Sun` gives "No results", as if
  nobody worked on a Sunday, though Sun 22 Nov alone has 10 shifts. `22 Nov` gives 677 shifts, and `2 Nov`
  all 2,259. `2026-11-22` works, but Shifts never shows a date that way.

**4. Correcting a column with the arrow keys unsets the badge column.** Under
`Badge,Date,In,Out,OT Start,OT End`, the rows are `7,2026-11-02,08:00,17:00,17:30,21:00` and the same on
3 November. Under File, put the focus on OT Start's list without opening it, and press Down five times, from
"Ignore" to "Arrival time".

- *Right:* OT Start is an arrival, and the other columns are as they were, since she changed only that one.
- *Seen:* the Badge column has become "Ignore", and the page says "No punches could be read from this file".
  It doesn't say that a column was changed. Setting Badge again is left to her.

### For the owner to decide

I saw each of these. They follow README.md, or it's silent, but they could mislead an auditor.

1. **Should working through the night take findings away?** Sunday is a rest day. A badge works from about
   08:00 to 17:00 on all of 2 to 8 November, and on Saturday from 18:00 to 04:30 too. That gives a short rest,
   a stretch with no day off, and work on a rest day. If Saturday ends at 05:30 instead, all three go, since
   Sunday joins Saturday in one day of 29h 50m. Only the long day and week are reported. Sunday's tile says
   "no shift", and days.csv has no row for it, though the badge arrived at 07:58 and worked 9h 10m.
2. **Should a timetable's columns be guessed to be punches?** Under `Badge,Date,Sch In,Sch Out,In,Out`, with
   no warning: `08:00,17:00,,` is 9h for an absent worker, `08:00,17:00,08:05,` gets a departure at 17:00 that
   nobody punched, and `08:00,17:00,07:52,17:04` is two days, of 18h 12m in all. Roster In and Rounded In are
   taken for punches too. File can put it right, but until then a missing departure is in effect invented.
3. **Should waiting decide which date a shift is on?** With a start bell at 00:00 and Sunday as a rest day,
   `7,2026-11-08,23:55,08:00` is work on a rest day, with 8h of overtime, though its only five minutes on
   Sunday are waiting. `7,2026-11-07,23:55,08:00`, whose 8h of work are all on Sunday, has no finding and no
   overtime.
4. **Should a night in two rows under one date be kept together?** `7,2026-11-02,20:00,00:30` and then
   `7,2026-11-02,01:00,07:30` are one night of 11h, if the export gives each row its shift's date. They're read
   as days of 6h 30m and 4h 30m, with no warning or finding.
5. **Should limits that are set in one tab change the others?** They do, at once. With the sample open in two
   tabs, allowing 5h of overtime in one takes the pile-up and "24 working days over 10h" out of the other. Only
   its line of limits shows why. This matters if she has two factories open, under different laws.
