expect ["a", "résumé (2).pdf", "...", "é".repeat(127)].all(name => is_name(name))
expect ["", ".", "..", "a/b", " a", "a ", "a\nb", "é".repeat(128)].all(name => not is_name(name))
expect key("Café") == key("cafe\u{301}") and key("café") != key("cafe")

fn finds(text: Str, name: Str) -> Bool { has_match(name, key(name), key(text)) }

// U+1FB3 is an alpha with the accent U+0345, and its capitals are alpha and iota.
expect not finds("α", "\u{1fb3}") and finds("α", "ΑΙ") and finds("ΑΙ", "\u{1fb3}")

test "keeping every accent moves nothing else in a key" (name: Name, other: Name) {
  mixed = "{name}\u{1fb7}{other}\u{345}{name}"
  expect key_with_all_accents(mixed).replace("\u{34f}", "ι") == key(mixed).replace("\u{34f}", "ι")
}

expect numbered("a.tar.gz", 2, true) == "a.tar (2).gz"
expect numbered("v1.0", 2, false) == "v1.0 (2)"
expect numbered(".profile", 3, true) == ".profile (3)"
expect numbered("é".repeat(125) + ".txt", 10, true) == "é".repeat(123) + " (10).txt"
expect numbered("a." + "b".repeat(253), 2, true) == "a." + "b".repeat(249) + " (2)"

test "a numbered name is valid, and has its own key" (
  name: Name,
  number: u16,
  has_extension: Bool,
) {
  (one, next) =
    (numbered(name, number, has_extension), numbered(name, u32(number) + 1, has_extension))
  expect is_name(one) and key(one) != key(next)
}
