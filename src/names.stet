// The names that people give to things. Each can go in a URL's path as it is.

const punctuation = ascii_set("._:+-")

// Names an instrument, a kind of calibration, a setting or a frame. Case matters.
pub type Name = Text
  where is_name(it), "must be 1 to 100 letters, digits or ._:+- and begin with a letter or a digit"

pub fn is_name(text: Str) -> Bool {
  first = text.get(0) else return false
  text.size <= 100
    and (first.is_letter() or first.is_digit())
    and text.bytes.all(byte => byte.is_letter() or byte.is_digit() or punctuation.has(byte))
}

expect is_name("FORS2.2027-03-01T09:10:00.123") and is_name("a".repeat(100))
expect not is_name(each("", "..", "a/b", "a b", "ñ", "a".repeat(101)))
