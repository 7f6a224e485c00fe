expect ["a", "résumé (2).pdf", "...", "é".repeat(127)].all(name => is_name(name))
expect ["", ".", "..", "a/b", " a", "a ", "a\nb", "é".repeat(128)].all(name => not is_name(name))
expect key("Café") == key("cafe\u{301}") and key("café") != key("cafe")

expect numbered("a.tar.gz", 2, true) == "a.tar (2).gz"
expect numbered("v1.0", 2, false) == "v1.0 (2)"
expect numbered(".profile", 3, true) == ".profile (3)"
expect numbered("é".repeat(125) + ".txt", 10, true) == "é".repeat(123) + " (10).txt"
expect numbered("a." + "b".repeat(253), 2, true) == "a." + "b".repeat(249) + " (2)"

test "a numbered name is valid, and has its own key" (
  name: Name,
  number: u16,
  has_extension: Bool,
) {
  (one, next) =
    (numbered(name, number, has_extension), numbered(name, u32(number) + 1, has_extension))
  expect is_name(one) and key(one) != key(next)
}
