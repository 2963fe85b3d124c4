import ../reading/rows { Reading }

// What a reader has to know about the way that the file was read, before trusting the findings.
pub fn caveats_of(reading: Reading) -> List<Text> {
  if reading.punches.is_empty() {
    return ["No punches could be read from this file, so nothing was checked."]
  }

  var found = List<Text>()
  if not reading.unread.is_empty() {
    found.push("{reading.unread.size.with_noun("line", "lines")} couldn't be read in full.")
  }

  unstated = reading.punches.count(punch => punch.direction == :unknown)
  if unstated > 0 {
    found.push(
      "In or out isn't stated for {unstated.with_noun("punch", "punches")}, which can't be paired."
    )
  }

  found
}
