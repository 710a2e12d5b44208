test name_key {
  "Müller"            => "muller"
  "MU\u{308}LLER"     => "muller"
  " van  der\tBerg "  => "vanderberg"
  "Van\u{a0}Der Berg" => "vanderberg"
  "Ó Briain"          => "obriain"
  "O’Briain"          => "obriain"
  "Oʼ Briain"         => "obriain"
  "Smith-Jones"       => "smithjones"
  "Søren Kjær"        => "sorenkjaer"
  "Łukasz Wałęsa"     => "lukaszwalesa"
  "Đặng Nguyễn"       => "dangnguyen"
  "Weiß"              => "weiss"
  "IŞIK İpek ışık"    => "isikipekisik"
  "Οδυσσεύς"          => "οδυσσευσ"
  "Семён"             => "семен"
  "כֹּהֵן"               => "כהן"
  "Lebœuf"            => "leboeuf"
  "Ħabib"             => "habib"
  "مُحَمَّد"              => "محمد"
  "Ha\u{200b}le"      => "hale"
  "Ha\u{ad}le"        => "hale"
  "Griﬃth"            => "griffith"
  "ＨＡＬＥ"          => "hale"
  "John 2nd"          => "john2nd"
  ""                  => ""
}

test "names with different letters keep different keys" {
  (one, other) = each(("John", "Joan"), ("Müller", "Miller"), ("कुमार", "कमार"), ("王", "李"))
  expect name_key(one) != name_key(other)
}

test "an accent or a stretch that Unicode counts as a letter is ignored" {
  expect name_key("Dvorˇaˊk") == "dvorak" and name_key("Coˆteˊ") == "cote"
  expect name_key("محـــمد") == name_key("محمد")
}

test "control characters from an old export are ignored" {
  // The second is a Windows apostrophe that was read as Latin-1.
  expect name_key(each("O'Brien\u{0}\u{0}", "O\u{92}Brien", "O'Brien\u{1a}")) == "obrien"
}

test "a letter with a stroke or a hook is a plain one, in either case" {
  marked = "æ œ ⱥ ƀɓ ƈȼ đðɖɗ ɇ ƒ ǥɠꞡ ħɦⱨ ɨ ɉ ƙⱪꞣ łƚɫ ɲꞑꞥ ø ƥᵽ ɍɽꞧ ꞩ ŧƭʈⱦ ʉ ʋ ⱳ ƴɏ ƶȥⱬ ǿǣ"
  plain = "ae oe a bb cc dddd e f ggg hhh i j kkk lll nnn o pp rrr s tttt u v w yy zzz oae"
  expect name_key(each(copy marked, unicode.upper(marked))) == plain.replace(" ", "")
}

test "marks that are kept can be typed in either order" {
  // These are Devanagari's nukta and virama.
  expect name_key("ज\u{93c}\u{94d}") == name_key("ज\u{94d}\u{93c}")
  expect name_key("ज\u{93c}\u{94d}") != name_key("ज")
}

fn assigned_characters() -> List<Char> {
  var assigned = List<Char>()
  for code in 0..=0x10ffff {
    c = Char.of(u32(code)) else continue
    if unicode.category(c) is not :unassigned | :private_use { assigned.push(c) }
  }

  assigned
}

// These three compare letters and not keys, since that's what `retyping_keeps_key` starts from.
test "every character has the letters of its other cases" {
  set_time_limit(120s)
  for c in assigned_characters() {
    text = "{c}"
    for other in [unicode.upper(text), unicode.lower(text), "{unicode.title_char(c)}"] {
      if other != text { expect letters_in(other) == letters_in(text) }
    }
  }
}

test "every character has the letters of its decomposed form" {
  set_time_limit(120s)
  for c in assigned_characters() {
    decomposed = unicode.nfd("{c}")
    if decomposed != "{c}" { expect letters_in(decomposed) == letters_in("{c}") }
  }
}

test "every space and combining accent is ignored" {
  set_time_limit(120s)
  for c in assigned_characters() {
    // U+0345 is a Greek iota that's written under a letter, and its capital is the letter Ι.
    if c.is_space() or (0x300 <= Int(c) <= 0x36f and Int(c) != 0x345) {
      expect letters_in("{c}") == "" and name_key("{c}An{c}n{c}") == "ann"
    }
  }
}

// Returns the characters that have a Unicode property, such as "Letter" or "scx=Hebrew".
fn having(property: Str) -> List<Char> {
  ranges = unicode.property_ranges(property) else panic("Unicode has that property")
  var found = List<Char>()
  for range in ranges.chunks(2) {
    for code in range[0]..=range[1] {
      if Char.of(u32(code)) is some(c) { found.push(c) }
    }
  }

  found
}

test "every invisible character is ignored" {
  for c in having("Default_Ignorable_Code_Point") { expect name_key("An{c}n") == "ann" }
}

test "every punctuation mark and symbol is ignored, unless it stands for letters as ™ does" {
  for c in having("Punctuation") + having("Symbol") {
    if unicode.nfkd("{c}") == "{c}" { expect name_key("An{c}n") == "ann" }
  }

  for c in "ʹ\u{02ba}ʻʼʽʾʿ\u{02ee}".chars { expect name_key("O{c}Neil") == "oneil" }
}

test "every accent and vowel point of the scripts in which they're optional is ignored" {
  marks = Set.of(having("Nonspacing_Mark"))
  script = each("Latin", "Cyrillic", "Hebrew", "Arabic", "Syriac")
  kept = having("scx={script}").filter(c => marks.has(c) and name_key("{c}") != "")
  expect kept == []
}

test "the accents of the later blocks are ignored" {
  (first, last) = each((0x951, 0x954), (0x1ab0, 0x1ace), (0x1dc0, 0x1dff), (0xfe20, 0xfe2f))
  for code in first..=last {
    accent = Char.of(u32(code)) else panic("it isn't a surrogate")
    expect name_key("An{accent}n") == "ann"
  }
}

test "a key has nothing but letters, numbers and marks" {
  set_time_limit(120s)
  allowed = Set.of(having("Letter") + having("Number") + having("Mark"))
  kept = assigned_characters().filter(c => name_key("{c}").chars.any(part => not allowed.has(part)))
  expect kept.size == 0
}

// A key that lost too much would meet all the tests above, and hide other people's records.
test "the letters, digits and vowel signs of a name are kept" {
  set_time_limit(120s)
  for c in having("Lowercase_Letter") + having("Other_Letter") + having("Decimal_Number") {
    if unicode.nfkd("{c}") != "{c}" or unicode.is_default_ignorable(c) { continue }
    key = name_key("{c}")
    expect key != ""

    // Only a Latin letter such as ø or a variant such as ς may become another.
    has_one_form = unicode.lower(unicode.upper("{c}")) == "{c}" == unicode.fold_full("{c}")
    if Int(c) < 128 or (has_one_form and unicode.script(c) is not :latin) { expect key == "{c}" }
  }

  for c in having("Mark") {
    if unicode.is_default_ignorable(c) { continue }
    if unicode.script(c) is :inherited | :cyrillic | :hebrew | :arabic | :syriac { continue }
    expect name_key("{c}") == unicode.nfkd("{c}")
  }

  expect name_key("カガ") == "カカ\u{3099}"
}

type Retyping = same | upper | lower | spaced | accented

test "a name keeps its key however each character is retyped" (typed: List<(Char, Retyping)>) {
  var name = "", retyped = ""
  for (c, retyping) in typed {
    name.push_char(c)
    retyped.add(match retyping {
      :same => "{c}"
      :upper => unicode.upper("{c}")
      :lower => unicode.lower("{c}")
      :spaced => " {c}\u{2009}"
      :accented => unicode.nfc("{c}\u{301}")
    })
  }

  expect name_key(retyped) == name_key(name)
}
