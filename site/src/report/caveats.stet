import ../reading/rows { Reading }
import ../shifts/punch { Punch }

// What a reader has to know about the way that the file was read, before trusting the findings.
// `examined` is the reading's punches, with any directions that were assumed.
pub fn caveats_of(reading: Reading, examined: [Punch]) -> List<Text> {
  if reading.punches.is_empty() {
    return ["No punches could be read from this file, so nothing was checked."]
  }

  var found = List<Text>()
  if not reading.unread.is_empty() {
    found.push("{reading.unread.size.with_noun("line", "lines")} couldn't be read in full.")
  }

  unstated = examined.count(punch => punch.direction == :unknown)
  assumed = reading.punches.count(punch => punch.direction == :unknown) - unstated
  if assumed > 0 {
    found.push(
      "In and out were assumed for {assumed.with_noun("punch", "punches")}, so some shifts may be wrong."
    )
  }

  if unstated > 0 {
    found.push(
      "In or out isn't stated for {unstated.with_noun("punch", "punches")}, which can't be paired."
    )
  }

  found
}
