const style: Str = embed "style.html"

test "each font has the size that style.html gives it" {
  font = each(Font.all)
  rule = style.lines().first_where(line => line.starts_with("{font.selector} \{")) else ""
  expect rule.contains("font-size: {font.size}px")
  expect rule.contains("bold") == (font.measured_at > font.size)
}

expect shorten("Wren 8", 48.0) == "Wren 8"
expect shorten("Wren 8 Deluxe", 54.0) == "Wren 8…"
expect Name.fit("Wren 8", 48.0).caption() == Caption { words: "Wren 8" }

expect Name.fit("Wren Deluxe 8", 60.0).caption("A ", " †")
  == Caption { words: "A Wre…xe 8 †", tip: "Wren Deluxe 8" }

expect wrap_list("These:", ["Wren 8", "Wren 11", "Supercalculator"], 54.0).map(line => line.words)
  == ["These:", "Wren 8,", "Wren 11,", "Su…ator."]
