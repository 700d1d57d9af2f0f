// Finds mail and web addresses, whose words are neither mentions nor claims.

const name_bytes =
  ascii_set_where(byte => byte.is_letter() or byte.is_digit() or byte is '-' | '.' | '_' | '+')

const address_bytes = ascii_set_where(byte => name_bytes.has(byte) or "/:?#@&=%~".has(byte))
const word_bytes = ascii_set_where(byte => byte.is_letter() or byte.is_digit())

// Any other word after a dot may just begin a sentence that has no space before it.
const top_domains: List<Text> = [
  "org", "com", "net", "edu", "gov", "info", "io", "radio", "club", "us", "ca", "uk", "eu", "au",
  "nz",
]

// Whether the byte at `at` shows that the name before it begins an address.
fn is_telltale(lower: [u8], at: Int) -> Bool {
  if not (lower.get(at - 1) is some(byte) and word_bytes.has(byte)) { return false }
  match lower[at] {
    ':' => lower[at..].starts_with("://")
    '@' => lower.get(at + 1) is some('a'..='z')
    '.' => {
      next = lower[at + 1..lower.skip(at + 1, word_bytes)]
      lower[..at].ends_with("www") or top_domains.any(domain => domain.bytes == next)
    }
    else => false
  }
}

// Returns the byte offsets at which each address begins and ends, in order.
pub fn find_all(paragraph: Str) -> List<(Int, Int)> {
  lower = paragraph.lower_ascii().into_bytes()
  var found = List<(Int, Int)>(), name_start = 0, at = 0
  while at < lower.size {
    if is_telltale(lower, at) {
      at = lower.skip(at, address_bytes)
      found.push((name_start, at))
    } else {
      if not name_bytes.has(lower[at]) { name_start = at + 1 }
      at += 1
    }
  }

  found
}
