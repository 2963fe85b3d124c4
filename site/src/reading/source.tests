expect from_text("a", each("a,b\n\nc,d\n", "a,b\r\n\r\nc,d", "a,b\r\rc,d")).lines
  == ["a,b", "", "c,d"]

test "UTF-8, UTF-16 and Latin-1 are all read" {
  expect from_bytes("a", [0xef, 0xbb, 0xbf, 'i', 0xc3, 0xa9]).lines == ["ié"]
  expect from_bytes("a", [0xff, 0xfe, 'i', 0, 0xe9, 0]).lines == ["ié"]
  expect from_bytes("a", [0xfe, 0xff, 0, 'i', 0, 0xe9]).lines == ["ié"]
  expect from_bytes("a", ['i', 0xe9]).lines == ["ié"]
}

expect from_bytes("a", " \n") fails Refusal.empty
expect from_bytes("a", ['P', 'K', 3, 4]) fails Refusal.workbook
expect from_bytes("a", "%PDF-1.7") fails Refusal.not_text
