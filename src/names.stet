// Reduces a name or a place to a key that ignores how it was typed.

import unicode

// Returns a key that's the same for names that differ only in case, accents, spacing or
// punctuation, such as "Ó Briain" and "O'BRIAIN". It's for comparing, and not for showing.
pub fn name_key(name: Str) -> Text {
  var key = ""
  for c in name.chars { add_key_of(c, edit key) }

  // The marks that are kept could have been typed in either order.
  unicode.nfd(key)
}

// A character's key doesn't depend on its neighbors, so a test of each one covers all names.
fn add_key_of(c: Char, edit key: Text) {
  // Most names are ASCII, which needs none of Unicode's tables.
  if Int(c) < 128 {
    if not is_ignored(c) { key.push_char(c.lower_ascii()) }
    return
  }

  // Going through upper case joins the Turkish ı to i, which folding alone keeps apart.
  folded = unicode.fold_full(unicode.upper(unicode.nfkd("{c}")))
  for part in unicode.nfkd(folded).chars {
    if is_ignored(part) { continue }
    if plain_spelling(part) is some(plain) { key.add(plain) } else { key.push_char(part) }
  }
}

fn is_ignored(c: Char) -> Bool {
  is_spacing(c) or is_accent(c) or is_punctuation(c) or unicode.is_default_ignorable(c)
}

// Arabic's tatweel only stretches the join between two letters.
fn is_spacing(c: Char) -> Bool { c.is_space() or c == '\u{640}' }

// Not every combining mark is an accent. In scripts such as Devanagari they're the vowels, and
// dropping those would join different names.
fn is_accent(c: Char) -> Bool {
  match Int(c) {
    0x300..=0x36f | 0x1ab0..=0x1aff | 0x1dc0..=0x1dff | 0xfe20..=0xfe2f => true
    // Unicode counts these as letters. They stand beside theirs, as in "Dvorˇak" from a PDF.
    0x2c6..=0x2cf | 0xa788 => true
    // Accents and optional vowel points that several scripts share.
    0x485..=0x486 | 0x64b..=0x655 | 0x670 | 0x951..=0x954 | 0x20f0 | 0x102e0 => true
    0x483.. => unicode.category(c) is :nonspacing_mark and has_optional_marks(unicode.script(c))
    else => false
  }
}

fn has_optional_marks(script: unicode.Script) -> Bool {
  script is :cyrillic | :hebrew | :arabic | :syriac
}

// Unicode counts some apostrophes as letters.
fn is_punctuation(c: Char) -> Bool {
  unicode.is_punctuation_or_symbol(c) or Int(c) is 0x2b9..=0x2bf | 0x2ee
}

// Unicode doesn't split these into a letter and an accent, or into two letters.
table plain_spelling(letter: Char) -> Str? {
  'æ'                      => "ae"
  'œ'                      => "oe"
  'ⱥ'                      => "a"
  'ƀ' or 'ɓ'               => "b"
  'ƈ' or 'ȼ'               => "c"
  'đ' or 'ð' or 'ɖ' or 'ɗ' => "d"
  'ɇ'                      => "e"
  'ƒ'                      => "f"
  'ǥ' or 'ɠ' or 'ꞡ'        => "g"
  'ħ' or 'ɦ' or 'ⱨ'        => "h"
  'ɨ'                      => "i"
  'ɉ'                      => "j"
  'ƙ' or 'ⱪ' or 'ꞣ'        => "k"
  'ł' or 'ƚ' or 'ɫ'        => "l"
  'ɲ' or 'ꞑ' or 'ꞥ'        => "n"
  'ø'                      => "o"
  'ƥ' or 'ᵽ'               => "p"
  'ɍ' or 'ɽ' or 'ꞧ'        => "r"
  'ꞩ'                      => "s"
  'ŧ' or 'ƭ' or 'ʈ' or 'ⱦ' => "t"
  'ʉ'                      => "u"
  'ʋ'                      => "v"
  'ⱳ'                      => "w"
  'ƴ' or 'ɏ'               => "y"
  'ƶ' or 'ȥ' or 'ⱬ'        => "z"
  else                     => none
}
