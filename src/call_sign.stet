// Call signs, such as W1ABC and 2E0XYZ.

// Returns the spelling that call signs are compared by: capitals, with 0 for a slashed zero.
pub fn normalize(word: Str) -> Text { word.replace("Ø", "0").replace("ø", "0").upper_ascii() }

// Returns each way to write a normalized call sign, apart from the case of its ASCII letters.
pub fn spellings(key: Str) -> List<Text> { [key, key.replace("0", "Ø"), key.replace("0", "ø")] }

const separators = ascii_set("/- ")

fn longest_part(normalized: Str) -> Str {
  normalized.split_in(separators).max_by(part => part.size) else ""
}

// Whether a name may stand in the directory. Its longest part has to be letters and digits, with
// some of each, even if that isn't its call sign. So "W1AW 440MHz" may, and "W1AW Hilltop" may not.
pub fn is_readable(name: Str) -> Bool {
  normalized = normalize(name)
  longest = longest_part(normalized).bytes
  longest.all(byte => byte.is_letter() or byte.is_digit())
    and longest.any(byte => byte.is_letter())
    and longest.any(byte => byte.is_digit())
}

// Returns the normalized call sign in a readable name such as "W1ABC/R", "W1AW 440MHz" or
// "VE3/K1A". That's the word that's shaped like one, or else the longest part. An empty name has
// none.
pub fn key_of(name: Str) -> Text? {
  if name.is_empty() { return none }

  normalized = normalize(name)
  whole_words(normalized).first() else longest_part(normalized)
}

// Whether a word could be a call sign by itself, unlike VE3, R or 70cm. An amateur's has letters on
// both sides of a digit, while a GMRS one, such as WQAB123, is known by its length.
fn is_whole(word: [u8]) -> Bool {
  letter = word.find_where(byte => byte.is_letter()) else return false
  digit = word.find_last_where(byte => byte.is_digit()) else return false
  letter < digit and (digit < word.size - 1 or word.size >= 7)
}

fn whole_words(name: Str) -> List<Text> {
  words = name.bytes.split_where(byte => not byte.is_letter() and not byte.is_digit())
  words.filter(is_whole).map(word => word.utf8_lossy())
}

// Whether a name has different call signs in it, as "W1ABC/K2XYZ" and "W1AW, K2XYZ" do.
pub fn has_several(name: Str) -> Bool {
  whole = whole_words(normalize(name))
  whole.any(word => word != whole[0])
}

// Whether a word looks like an amateur's call sign: a short prefix, a digit and a few letters.
pub fn has_usual_shape(word: Str) -> Bool {
  key = normalize(word).into_bytes()
  digit = key.find_last_where(byte => byte.is_digit()) else return false
  (prefix, suffix) = (key[..digit], key[digit + 1..])
  1 <= prefix.size <= 2 and prefix.any(byte => byte.is_letter()) and 1 <= suffix.size <= 4
}

test "the usual shape leaves out tones and sizes" {
  expect has_usual_shape(each("w1aw", "KBØABC", "2E0XYZ"))
  expect not has_usual_shape(each("D023N", "O23", "1A", "70cm", "tone"))
}

test "a call sign is found among prefixes and suffixes" {
  name = each("W0ABC", "wØabc/r", "W0ABC-B", "W0ABC B", "VE3/W0ABC")
  expect is_readable(name) and key_of(name) == "W0ABC"
  expect key_of("") is none
}

test "a name is only readable if its longest part is letters and digits" {
  expect not is_readable(each("", "tone", "146", "W0ABC?", "W1AW Hilltop"))
}
