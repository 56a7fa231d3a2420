test "blank lines, white space around a code and repeats are ignored" {
  text =
    "\u{feff}first-code-0123456789\r\n\n \t\n\tsecond code 0123456789\u{a0}\n first-code-0123456789"
  expect hashes_in(text).keys()
    == [hash_of("first-code-0123456789"), hash_of("second code 0123456789")]
}

test "a code needs 16 characters, however many bytes and spaces its line has" {
  letter = each("a", "ж")
  expect hashes_in(letter.repeat(16)).size == 1
  expect hashes_in("  {letter.repeat(15)}  ") fails _
}
