// What entries may be called.
import unicode

const max_name_bytes = 255

pub type Name = Text
  where is_name(it),
    "must be 1 to 255 bytes, with no slash or control character and no space at either end, and not . or .."

fn is_name(text: Str) -> Bool {
  1 <= text.size <= max_name_bytes
    and text != "."
    and text != ".."
    and unicode.trim(text) == text
    and text.char_list().all(char => not is_forbidden(char))
}

fn is_forbidden(char: Char) -> Bool { char is '/' | '\u{0}'..='\u{1f}' | '\u{7f}'..='\u{9f}' }

// Two entries in one folder can't have the same key, so names that differ only in case, or in how
// an accent was typed, count as one.
pub fn key(name: Str) -> Text { unicode.name_key(name) }

// Whether a name's key has the wanted one in it, with no accent directly after. A key joins an
// accent to its letter only if Unicode has one character for both, and any other follows it.
pub fn has_match(name: Str, name_key: Str, wanted: Str) -> Bool {
  ends = ends_of_matches(name_key, wanted)
  if ends.is_empty() { return false }

  // A key hides one accent, since ignoring case turns U+0345 into the letter iota. Looking for that
  // is slow, so it's only done for a name that would otherwise match.
  with_accents = key_with_all_accents(name)
  ends.any(end => not has_accent_at(with_accents, end))
}

// Leaves out any that's followed by an accent in the key.
fn ends_of_matches(name_key: [u8], wanted: [u8]) -> List<Int> {
  var ends = List<Int>()
  for end in wanted.size..=name_key.size {
    if name_key[..end].ends_with(wanted) and not has_accent_at(name_key, end) { ends.push(end) }
  }

  ends
}

// The key, with U+034F for each U+0345. That stays an accent, and is as long as iota, so nothing
// moves.
fn key_with_all_accents(name: Str) -> Text { key(unicode.nfd(name).replace("\u{345}", "\u{34f}")) }

fn has_accent_at(bytes: [u8], at: Int) -> Bool {
  (char, _) = bytes.decode_char(at) else return false
  Int(char) is 0x300..=0x36f | 0x1ab0..=0x1aff | 0x1dc0..=0x1dff | 0x20d0..=0x20ff | 0xfe20..=0xfe2f
}

const max_extension_bytes = 16

// Makes "report (2).pdf" of "report.pdf", and shortens the first part if there's no room.
pub fn numbered(name: Str, number: u32, has_extension: Bool) -> Name {
  (stem, ending) = match name.cut_last('.') {
    (before, some(after))
      if has_extension and not before.is_empty() and after.size <= max_extension_bytes =>
        (before, " ({number}).{after}")
    else => (name, " ({number})")
  }

  stem.first_bytes(max_name_bytes - ending.size) + ending
}

// Returns none unless the path begins at the root and has only valid names. Spare slashes are
// ignored.
pub fn split_path(path: Str) -> List<Str>? {
  steps = (try path.strip_prefix("/")).split('/').filter(step => not step.is_empty())
  if steps.all(step => is_name(step)) { steps } else { none }
}
