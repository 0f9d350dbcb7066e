// Any process can choose its own name, and the names of its files, so they're escaped before
// they're shown.
import printf

// Writes a byte as %XX if it could forge a line of the report, or control the terminal. Wildcards
// are escaped too, so that a line that's copied from the report into a plan matches only itself.
// So is a space at either end, since a plan's lines are trimmed.
pub fn escape(name: [u8]) -> Text {
  var text = "", at = 0
  while at < name.size {
    is_outer_space = name[at] == ' ' and (at == 0 or at == name.size - 1)
    if name.decode_char(at) is some((char, size)) and is_plain(char) and not is_outer_space {
      text.push_char(char)
      at += size
    } else {
      text.add("%{Int(name[at]).hex(2)}")
      at += 1
    }
  }

  text
}

// For the administrator's own words, whose wildcards have to stay readable.
pub fn message(text: Str) -> Text { printf.replace_control_chars(text) }

fn is_plain(char: Char) -> Bool {
  Int(char) >= 0x20 and not char.is_unsafe_to_print() and char is not '%' | '*' | '?' | '\\'
}

expect escape("/srv/carte détaillée") == "/srv/carte détaillée"
expect escape("a\n\u{1b}[2J*?\\%") == "a%0a%1b[2J%2a%3f%5c%25"
expect escape([0xff, 'a']) == "%ffa"
expect escape(" a b ") == "%20a b%20"

test "different names stay different" (name: List<u8>) {
  expect escape(name).bytes.percent_decode() == name
}
