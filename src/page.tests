expect listed([]) == ""
expect statements([0]) == "statement 1"
expect statements([0, 2, 3]) == "statements 1, 3 and 4"

test "a long item wraps under its own first word" {
  var page = Page()
  page.item(" 1. ", "honk\n".repeat(16))
  expect page.lines == [" 1." + " honk".repeat(14), "    honk honk"]
}

test "paragraphs are one blank line apart" {
  var page = Page()
  page.heading("Order")
  page.gap()
  page.paragraph("Honk.")
  expect page.lines == ["", "ORDER", "=====", "", "Honk."]
}
