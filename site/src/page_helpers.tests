import test_tabs { BrowserTab, css, open_tab }

pub fn drop(tab: BrowserTab, text: Str, name: Str = "punches.csv") {
  tab.add_file(name, "text/csv", text.bytes)
  tab.drop_files(css(".page"), [name])
}

pub fn open_export(text: Str) -> BrowserTab {
  tab = open_tab("/")
  drop(tab, text)
  tab
}

pub const small_export = """
  Badge,Date,Time,Direction
  7,2026-11-02,08:00,IN
  7,2026-11-02,18:30,OUT
  9,2026-11-02,22:00,IN
  9,2026-11-03,06:05,OUT
  7,2026-11-03,07:58,IN
  7,2026-11-04,08:01,IN
  7,2026-11-04,17:01,OUT
  """
