import test_tabs { css, role }
import ../page_helpers { drop, open_export, open_finding, open_sample, small_export, titles }

with test_tabs

test "the sheet and its downloads have just the questions that are ticked" {
  tab = open_export(small_export)
  tab.click(role(:tab, "Questions"))
  tab.click(role(:checkbox, "1 working day over 10h"))
  tab.click(role(:tab, "Month"))
  tab.click(role(:tab, "Questions"))
  expect tab.texts(css("li h3")) == ["1 punch with no partner"]

  tab.click("Save them as text")
  tab.click("Save their source rows")
  saved = tab.downloads().map(download => download.body.utf8_lossy())
  expect saved[0].contains("It is not proof of fraud.\n\n1. 1 punch with no partner\n")
  expect saved[0].count("Question: ") == 1
  expect saved[1].lines()[1..]
    == [`1,1 punch with no partner,7,2026-11-03,07:58,In,6,"7,2026-11-03,07:58,IN"`]

  drop(tab, small_export)
  tab.click(role(:tab, "Questions"))
  expect tab.count(css("li h3")) == 2
}

test "each finding asks a question, and speaks of fraud only to say that it isn't proved" {
  set_time_limit(120s)
  tab = open_sample()
  for title in titles(tab) {
    open_finding(tab, title)
    expect tab.has_text(css(".question"), "?") and tab.count(css(".source-rows samp")) > 0
    shown = tab.texts(css("article")).join(" ").lower_ascii()
    expect shown.contains("it is not proof of fraud")
      and shown.count("fraud") == 1
      and shown.count("proof") == 1
  }

  tab.click(role(:tab, "Questions"))
  sheet = tab.texts(css("article")).join(" ")
  for badge in ["1108", "2201", "2303", "2307", "3101", "4104"] { expect not sheet.contains(badge) }
}

test "whichever questions are ticked, the sheet can be printed, and is saved line for line" {
  (extra_line, warnings) = each(("", 0), ("\n7,2026-11-05,smudged,IN", 1))
  tab = open_export("{small_export}{extra_line}")
  findings = titles(tab)
  tab.click(role(:tab, "Questions"))
  var ticked = 0
  for title in findings {
    if each(true, false) { ticked += 1 } else { tab.click(role(:checkbox, title)) }
  }

  expect not tab.is_disabled("Print the questions")
  expect tab.is_disabled("Save their source rows") == (ticked == 0)
  tab.click("Save them as text")
  saved = tab.downloads()[0].body.utf8_lossy()
  expect saved.count("couldn't be read") == warnings
  expect saved.contains("There are no questions on this sheet.") == (ticked == 0)

  lines = saved.lines().filter(line => not line.is_empty())
  shown = tab.texts(css("article :is(h2, h3, p)"))
  expect lines.size == shown.size
  for i, line in lines { expect line.ends_with(shown[i]) }
}
