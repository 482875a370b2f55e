// Says when two items have the same name, however each was typed or pasted.
import unicode

// Names are compared and looked up by their keys, and printed as they were written.
pub type NameKey = distinct Text

// Two names have one key if they differ only in Unicode's equivalent spellings of a letter, in the
// kind of space, or in invisible characters. Unlike `unicode.name_key`, this keeps capitals.
pub fn key_of(name: Str) -> NameKey {
  var plain = ""
  for c in name.chars {
    if not unicode.is_default_ignorable(c) {
      plain.push_char(if c.is_space() { ' ' } else { c })
    }
  }

  // These come last, since an invisible character may be outside a space, or before an accent.
  NameKey(unicode.nfc(plain.trim()))
}
