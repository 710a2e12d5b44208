// Reduces a name or a place to a key that ignores how it was typed.

import unicode

// Returns a key that's the same for names that differ only in case, accents, spacing or
// punctuation, such as "Ó Briain" and "O'BRIAIN". It's for comparing, and not for showing.
pub fn name_key(name: Str) -> Text {
  // The marks that are kept could have been typed in either order.
  unicode.nfd(letters_in(name))
}

// Retyping one part of a name keeps its key if that part keeps its letters, whatever is around it.
// The tests try each of Unicode's characters as the part, so with this they cover every name.
pub proof fn retyping_keeps_key(
  name: Str,
  retyped: Str,
  before: Str,
  after: Str,
  part: Str,
  typed: Str,
) {
  require name == before + part + after, retyped == before + typed + after

  claim if letters_in(typed) == letters_in(part) { name_key(retyped) == name_key(name) }
}

internal proof fn letters_join(whole: Str, first: Str, middle: Str, last: Str) {
  require whole == first + middle + last

  claim letters_of(whole) == letters_of(first) + letters_of(middle) + letters_of(last)
}

// Returns what each character adds to the key, in the order that they were typed.
internal fn letters_in(name: Str) -> Text {
  claim result.bytes == letters_of(name)

  var letters = ""
  for c in name.chars {
    invariant letters.bytes + letters_of(_rest) == letters_of(name)

    // Most names are ASCII, which needs none of Unicode's tables.
    if Int(c) >= 128 {
      letters.add(folded_letters(c))
    } else if not is_ignored(c) {
      letters.push_char(c.lower_ascii())
    }
  }

  letters
}

internal spec fn letters_of(name: Str) -> List<u8> {
  name.chars.remaining().flat_map(c => letters_of_char(c))
}

spec fn letters_of_char(c: Char) -> List<u8> {
  if Int(c) >= 128 { return folded_letters(c).bytes }
  if is_ignored(c) { [] } else { [u8(Int(c.lower_ascii()))] }
}

fn folded_letters(c: Char) -> Text {
  // Going through upper case joins the Turkish ı to i, which folding alone keeps apart.
  folded = unicode.fold_full(unicode.upper(unicode.nfkd("{c}")))
  var letters = ""
  for part in unicode.nfkd(folded).chars {
    if is_ignored(part) { continue }
    if plain_spelling(part) is some(plain) { letters.add(plain) } else { letters.push_char(part) }
  }

  letters
}

fn is_ignored(c: Char) -> Bool {
  is_spacing(c) or is_accent(c) or is_punctuation(c) or is_invisible(c)
}

fn is_invisible(c: Char) -> Bool {
  unicode.is_default_ignorable(c) or unicode.category(c) is :control | :format
}

// Arabic's tatweel only stretches the join between two letters.
fn is_spacing(c: Char) -> Bool { c.is_space() or c == '\u{640}' }

// Not every combining mark is an accent. In scripts such as Devanagari they're the vowels, and
// dropping those would join different names.
fn is_accent(c: Char) -> Bool {
  match Int(c) {
    0x300..=0x36f | 0x1ab0..=0x1aff | 0x1dc0..=0x1dff | 0xfe20..=0xfe2f => true
    // Unicode counts these as letters. They stand beside theirs, as in "Dvorˇak" from a PDF.
    0x2c6..=0x2cf | 0xa788 => true
    // Accents and optional vowel points that several scripts share.
    0x485..=0x486 | 0x64b..=0x655 | 0x670 | 0x951..=0x954 | 0x20f0 | 0x102e0 => true
    0x483.. => unicode.category(c) is :nonspacing_mark and has_optional_marks(unicode.script(c))
    else => false
  }
}

fn has_optional_marks(script: unicode.Script) -> Bool {
  script is :cyrillic | :hebrew | :arabic | :syriac
}

// Unicode counts some apostrophes as letters.
fn is_punctuation(c: Char) -> Bool {
  unicode.is_punctuation_or_symbol(c) or Int(c) is 0x2b9..=0x2bf | 0x2ee
}

// Unicode doesn't split these into a letter and an accent, or into two letters.
table plain_spelling(letter: Char) -> Str? {
  'æ'                      => "ae"
  'œ'                      => "oe"
  'ⱥ'                      => "a"
  'ƀ' or 'ɓ'               => "b"
  'ƈ' or 'ȼ'               => "c"
  'đ' or 'ð' or 'ɖ' or 'ɗ' => "d"
  'ɇ'                      => "e"
  'ƒ'                      => "f"
  'ǥ' or 'ɠ' or 'ꞡ'        => "g"
  'ħ' or 'ɦ' or 'ⱨ'        => "h"
  'ɨ'                      => "i"
  'ɉ'                      => "j"
  'ƙ' or 'ⱪ' or 'ꞣ'        => "k"
  'ł' or 'ƚ' or 'ɫ'        => "l"
  'ɲ' or 'ꞑ' or 'ꞥ'        => "n"
  'ø'                      => "o"
  'ƥ' or 'ᵽ'               => "p"
  'ɍ' or 'ɽ' or 'ꞧ'        => "r"
  'ꞩ'                      => "s"
  'ŧ' or 'ƭ' or 'ʈ' or 'ⱦ' => "t"
  'ʉ'                      => "u"
  'ʋ'                      => "v"
  'ⱳ'                      => "w"
  'ƴ' or 'ɏ'               => "y"
  'ƶ' or 'ȥ' or 'ⱬ'        => "z"
  else                     => none
}
