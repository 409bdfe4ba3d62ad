test "a link keeps the page's place, and carries nothing but the number" {
  rest = each("", "?family=007&from=mail", "#top", "?from=mail#top", "#top?family=3")
  expect to_family(271828, "https://example.com/robots/{rest}")
    == "https://example.com/robots/?family=271828"
}

test "a family's number is digits alone, from 0 to 999999" {
  expect ["0", "000", "007", "271828", "999999", "0".repeat(40) + "999999"].map(v => family_in(v))
    == [0, 0, 7, 271828, 999999, 999999]

  // The last two would be 7 if they wrapped at 32 or 64 bits.
  bad = [
    "", "1000000", "-1", "-0", "+7", " 7", "7 ", "7\n", "7.0", "1e3", "0x7", "1_000", "1,000",
    "12abc", "٧", "７", "4294967303", "18446744073709551623",
  ]
  for value in bad { expect family_in(value) is none }
  expect family_in("9".repeat(30)) is none
}
