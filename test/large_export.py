#!/usr/bin/env python3
"""Drops large factories' months on the built page, and compares the totals with this script's."""
import http.server
import json
import os
import queue
import random
import shutil
import subprocess
import sys
import tempfile
import threading

BADGES = 2000
WORKING_DAYS = [day for day in range(2, 29) if day % 7 != 1]

DRIVER = """
const texts = selector => [...document.querySelectorAll(selector)].map(it => it.textContent);
const pause = () => new Promise(resolve => setTimeout(resolve, 20));
async function appears(selector) { do await pause(); while (!texts(selector).length); }

const dataTransfer = new DataTransfer();
dataTransfer.items.add(new File([await (await fetch("/month.csv")).blob()], "month.csv"));
await appears(".page");

const milliseconds = {};
let began = Date.now();
document.querySelector(".page").dispatchEvent(new DragEvent("drop", { dataTransfer, bubbles: true }));
await appears(".ledger");
milliseconds.open = Date.now() - began;
const shown = { ledger: texts(".ledger b"), period: texts("hgroup p"), titles: texts("nav b") };
shown.warnings = texts(".warnings p");

for (const tab of document.querySelectorAll("[role=tab]")) {
  began = Date.now();
  tab.click();
  await pause();
  milliseconds[tab.textContent] = Date.now() - began;
}

const named = name => [...document.querySelectorAll("button, label")].find(it => it.textContent.trim() == name);
async function press(name) {
  began = Date.now();
  named(name).click();
  await pause();
  return Date.now() - began;
}

async function enter(field, text) {
  field.value = text;
  field.dispatchEvent(new InputEvent("input", { bubbles: true }));
  await pause();
}

if (location.search == "?search") {
  await press("Shifts");
  began = Date.now();
  await enter(document.querySelector("main input[type=search]"), "2 Nov");
  while (!named("Reset")) await pause();
  milliseconds.search = Date.now() - began;
  shown.found = texts("main")[0].match(/1–25 of ([\\d,]*\\d)/)[1];
}

if (location.search == "?timetable") {
  await press("Findings");
  await press("Set limits");
  await enter(document.querySelector("[aria-label='Most overtime hours a month']"), "20");
  milliseconds.limits = await press("Apply");
  await press("Set timetable");
  await enter(document.querySelector("#start-bells"), "08:00,");
  await enter(document.querySelector("#finish-bells"), "17:00,");
  await press("Saturday");
  milliseconds.timetable = await press("Apply");
  shown.timed = { period: texts("hgroup p"), titles: texts("nav b") };
  milliseconds.timedMonth = await press("Month");
}

// The days are saved from Month's second page, and the file is caught before it reaches the disk.
await press("Month");
document.querySelector(".month [aria-label='Next page']").click();
await pause();
shown.firstBadge = texts(".month td")[0];
let file;
URL.createObjectURL = blob => { file = blob; return "#"; };
HTMLAnchorElement.prototype.click = () => {};
milliseconds.save = await press("Save the days");
await fetch("/", { method: "POST", body: JSON.stringify({ ...shown, milliseconds, days: await file.text() }) });
"""


def make_month():
    """Returns the rows, the minutes worked, and how many of those are before 08:00 or after 17:00.
    The last badge's first week is the first badge's."""
    rows, worked, waiting = [], 0, 0
    for badge in range(BADGES):
        for day in WORKING_DAYS:
            is_copy = badge == BADGES - 1 and day < 8
            rng = random.Random(f"{0 if is_copy else badge} {day}")
            times = [bell + rng.randrange(15) for bell in (465, 720, 765, 1020)]
            worked += times[1] - times[0] + times[3] - times[2]
            waiting += 480 - times[0] + times[3] - 1020
            for time, word in zip(times, ["IN", "OUT"] * 2):
                rows.append(f"{badge},{day:02}/11/2026,{clock(time)},{word}")
    random.Random(0).shuffle(rows)
    return rows, worked, waiting


def make_forgetful_month():
    """Returns rows with each day's first and last punch, the shifts' lengths, and the number of lone
    punches. Nobody breaks a limit, but 2% of punches are forgotten."""
    rng = random.Random(0)
    rows, shifts, lone = [], [], 0
    for badge in range(BADGES):
        for day in WORKING_DAYS:
            times = [bell + rng.randrange(15) for bell in (465, 1020) if rng.random() >= 0.02]
            if not times:
                continue
            if len(times) == 2:
                shifts.append(times[1] - times[0])
            else:
                lone += 1
            rows.append(f"{badge},2026-11-{day:02},{clock(times[0])},{clock(times[-1])}")
    return rows, shifts, lone


def make_overtime_month():
    """Returns rows that have overtime in two more columns, and how many times those hold."""
    rng = random.Random(0)
    rows, overtime = [], 0
    for badge in range(BADGES):
        for day in WORKING_DAYS:
            cells = [clock(bell + rng.randrange(15)) for bell in (465, 1020, 1050, 1320)]
            if rng.random() < 0.6:
                overtime += 2
            else:
                cells[2:] = ["", ""]
            rows.append(f"{badge},2026-11-{day:02},{','.join(cells)}")
    return rows, overtime


def make_overlapping_month():
    """Returns rows whose overtime begins before the day's departure, and the minutes worked."""
    rng = random.Random(0)
    rows, worked = [], 0
    for badge in range(BADGES):
        for day in WORKING_DAYS:
            times = [bell + rng.randrange(15) for bell in (465, 1020, 1005, 1260)]
            worked += times[3] - times[0]
            rows.append(f"{badge},2026-11-{day:02},{','.join(map(clock, times))}")
    return rows, worked


def make_night_month():
    """Returns nights whose tea is written after their lunch, though it came first, the minutes worked,
    and how many nights have no arrival and no tea. Each of those follows a whole night."""
    rng = random.Random(0)
    rows, worked, lone = [], 0, 0
    for badge in range(BADGES):
        for day in WORKING_DAYS:
            times = [bell + rng.randrange(15) for bell in (1200, 1500, 1530, 1350, 1365, 1800)]
            cells = [clock(time % 1440) for time in times]
            worked += times[5] - times[2]
            if day % 7 in (3, 5) and rng.random() < 0.2:
                cells[0] = cells[3] = cells[4] = ""
                lone += 1
            else:
                worked += times[3] - times[0] + times[1] - times[4]
            rows.append(f"{badge},2026-11-{day:02},{','.join(cells)}")
    rng.shuffle(rows)
    return rows, worked, lone


def clock(time):
    return f"{time // 60:02}:{time % 60:02}"


def length(minutes):
    return f"{minutes // 60:,}h {minutes % 60:02}m"


def total(days, column):
    lengths = (row[column].split(":") for row in days)
    return sum(60 * int(hours) + int(minutes) for hours, minutes in lengths)


def show_in_browser(chromium, headings, rows, query=""):
    """Returns what the page showed, and the rows that "Save the days" saved."""
    site = os.environ["SITE"]
    with open(f"{site}/index.html") as index:
        page = index.read() + '<script type="module" src="/driver.js"></script>'
    served = {
        "/": ("text/html", page),
        "/driver.js": ("text/javascript", DRIVER),
        "/month.csv": ("text/csv", "\n".join([headings] + rows)),
    }
    reports = queue.Queue()

    class Handler(http.server.SimpleHTTPRequestHandler):
        def __init__(self, *args):
            super().__init__(*args, directory=site)

        def do_GET(self):
            path = self.path.partition("?")[0]
            if path not in served:
                return super().do_GET()
            kind, body = served[path]
            self.send_response(200)
            self.send_header("Content-Type", kind)
            self.end_headers()
            self.wfile.write(body.encode())

        def do_POST(self):
            reports.put(json.loads(self.rfile.read(int(self.headers["Content-Length"]))))

    server = http.server.ThreadingHTTPServer(("127.0.0.1", 0), Handler)
    threading.Thread(target=server.serve_forever, daemon=True).start()
    with tempfile.TemporaryDirectory(ignore_cleanup_errors=True) as profile:
        flags = ["--headless", "--no-sandbox", f"--user-data-dir={profile}"]
        address = f"http://127.0.0.1:{server.server_port}/{query}"
        browser = subprocess.Popen([chromium, *flags, address], stderr=subprocess.DEVNULL)
        try:
            shown = reports.get(timeout=180)
            return shown, [line.split(",") for line in shown.pop("days").splitlines()[1:]]
        finally:
            browser.terminate()
            browser.wait()


def main():
    chromium = os.environ.get("CHROME_PATH") or shutil.which("chromium")
    if not chromium:
        with open(os.environ["SKIP_FILE"], "w") as skip:
            skip.write("Chromium isn't installed.")
        sys.exit(0)

    rows, worked, waiting = make_month()
    shown, days = show_in_browser(chromium, "Badge,Date,Time,Direction", rows, "?timetable")
    print(shown)
    assert shown["ledger"] == [f"{len(rows):,}", f"2 × {len(rows) // 2:,}", "0"]
    assert shown["period"][0].endswith(f"2,000 badges · {length(worked)} worked")
    assert shown["titles"] == ["2 badges share the week of 2 Nov"]

    # With Saturday as a rest day, everyone has four whole days of overtime.
    assert shown["timed"]["period"][0].endswith(f" {length(worked - waiting)} worked · {length(waiting)} waiting")
    assert shown["timed"]["titles"] == [
        "2 badges share the week of 2 Nov",
        f"{BADGES:,} badges over 20h of overtime in Nov 2026",
        f"{4 * BADGES:,} working days on a rest day or holiday",
    ]

    assert shown["firstBadge"] == "50"
    assert [row[:2] for row in days] == [
        [f"{badge}", f"2026-11-{day:02}"] for badge in range(BADGES) for day in WORKING_DAYS
    ]
    assert (total(days, 5), total(days, 6)) == (worked - waiting, waiting)

    rows, shifts, lone = make_forgetful_month()
    shown, days = show_in_browser(chromium, "Badge,Date,In,Out", rows)
    print(shown)
    assert shown["ledger"] == [f"{2 * len(shifts) + lone:,}", f"2 × {len(shifts):,}", f"{lone:,}"]
    assert shown["period"][0].endswith(f" {length(sum(shifts))} worked")
    assert shown["titles"] == [f"{lone:,} punches with no partner"]
    assert (len(days), total(days, 4), total(days, 5)) == (len(shifts), sum(shifts), sum(shifts))

    rows, overtime = make_overtime_month()
    shown, days = show_in_browser(chromium, "Badge,Date,In,Out,OT Start,OT End", rows)
    print(shown)
    assert shown["ledger"] == [f"{2 * len(rows):,}", f"2 × {len(rows):,}", "0"]
    assert shown["warnings"] == [f"2 ignored columns hold {overtime:,} times that weren't read."]

    rows, worked = make_overlapping_month()
    shown, days = show_in_browser(chromium, "Badge,Date,In,Out,OT In,OT Out", rows)
    print(shown)
    assert shown["ledger"] == [f"{4 * len(rows):,}", f"2 × {len(rows):,}", f"{2 * len(rows):,}"]
    assert shown["period"][0].endswith(f" {length(worked)} worked")
    assert f"{len(rows):,} working days over 10h" in shown["titles"]
    assert not any("no partner" in title for title in shown["titles"])
    assert [total(days, column) for column in (4, 5, 7)] == [worked, worked, worked - 480 * len(rows)]

    rows, worked, lone = make_night_month()
    headings = "Badge,Date,In,Lunch Out,Lunch In,Tea Out,Tea In,Out"
    shown, days = show_in_browser(chromium, headings, rows, "?search")
    print(shown)
    assert shown["ledger"] == [f"{6 * len(rows) - 3 * lone:,}", f"2 × {3 * len(rows) - 2 * lone:,}", f"{lone:,}"]
    assert shown["period"][0].endswith(f" {length(worked)} worked")
    assert shown["found"] == f"{2 * BADGES:,}"
    assert (len(days), total(days, 5)) == (len(rows), worked)


main()
