test "a link keeps the page's place, and carries nothing but the number" {
  rest = each("", "?family=007&from=mail", "#top", "?from=mail#top", "#top?family=3")
  expect to_family(271828, "https://example.com/robots/{rest}")
    == "https://example.com/robots/?family=271828"
}
