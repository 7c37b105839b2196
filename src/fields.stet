// The text that people give, and its limits. It ends up in mail headers and in the audit trail, so
// none of it can have a line break, a control character or a mark that reorders what's around it.
// It can have invisible characters, which some scripts and emoji need.
import smtp
import unicode
import server/account

pub type Title = Text where is_line(it, 200), "must be one line of 1 to 200 characters"
pub type Name = Text where is_line(it, 100), "must be one line of 1 to 100 characters"
pub type Email = Text where is_email(it), "must be an email address"

pub type FileName = Text
  where is_file_name(it), "must be one line of 1 to 200 characters, with no slash"

pub type Reason = Text where it.char_count() <= 1_000, "can have up to 1,000 characters"

// Someone who is declining shouldn't be turned away for a tab that they pasted.
pub fn on_one_line(reason: Str) -> Text {
  parts = unicode.split_where(reason, char => char.is_unsafe_to_print())
  unicode.trim(parts.filter(part => not part.is_empty()).join(" "))
}

// Puts an address in lower case, to compare it.
// No other letter becomes an ASCII one, or a stranger's offİce.example would be office.example.
pub fn lower(text: Str) -> Text {
  var lowered = ""
  for char in text.chars {
    small = unicode.lower_char(char)
    lowered.push_char(if small.utf8_size() == 1 and char.utf8_size() > 1 { char } else { small })
  }

  lowered
}

fn is_line(text: Str, max_chars: Int) -> Bool {
  not unicode.trim(text).is_empty()
    and text.char_count() <= max_chars
    and not text.chars.any(char => char.is_unsafe_to_print())
}

// A file's name is a segment of a URL's path, and what a download is saved as.
fn is_file_name(text: Str) -> Bool {
  is_line(text, 200) and not text.has('/') and not text.has('\\') and text != "." and text != ".."
}

fn is_email(text: Str) -> Bool {
  account.is_email(text) and smtp.Address.parse_international(text) is not none
}

expect is_line("Zoë O'Neil", 10) and not is_line("Zoë O'Neill", 10)
expect not is_line(each("", " ", "\u{a0}", "a\nb", "a\rb", "a\u{202e}b"), 10)
expect is_email("ann@example.com")
expect not is_email(each("", "ann", "a@example.com,b@example.com", "a@example.com\r\nbcc: b"))
expect is_file_name("Lease (final).pdf")
expect not is_file_name(each("", ".", "..", "a/b", "a\\b"))
expect on_one_line(" Too\tdear\u{0}for me\r\n") == "Too dear for me"
