test name_key {
  "Müller"            => "muller"
  "MU\u{308}LLER"     => "muller"
  " van  der\tBerg "  => "vanderberg"
  "Van\u{a0}Der Berg" => "vanderberg"
  "Ó Briain"          => "obriain"
  "O’Briain"          => "obriain"
  "Oʼ Briain"         => "obriain"
  "Smith-Jones"       => "smithjones"
  "Søren Kjær"        => "sorenkjaer"
  "Łukasz Wałęsa"     => "lukaszwalesa"
  "Đặng Nguyễn"       => "dangnguyen"
  "Weiß"              => "weiss"
  "IŞIK İpek ışık"    => "isikipekisik"
  "Οδυσσεύς"          => "οδυσσευσ"
  "Семён"             => "семен"
  "כֹּהֵן"               => "כהן"
  "John 2nd"          => "john2nd"
  ""                  => ""
}

test "names with different letters keep different keys" {
  (one, other) = each(("John", "Joan"), ("Müller", "Miller"), ("कुमार", "कमार"), ("王", "李"))
  expect name_key(one) != name_key(other)
}

fn assigned_characters() -> List<Char> {
  var assigned = List<Char>()
  for code in 0..=0x10ffff {
    c = Char.of(u32(code)) else continue
    if unicode.category(c) is not :unassigned | :private_use { assigned.push(c) }
  }

  assigned
}

test "every character has the key of its other cases" {
  set_time_limit(120s)
  for c in assigned_characters() {
    text = "{c}"
    for other in [unicode.upper(text), unicode.lower(text), "{unicode.title_char(c)}"] {
      if other != text { expect name_key(other) == name_key(text) }
    }
  }
}

test "every character has the key of its decomposed form" {
  set_time_limit(120s)
  for c in assigned_characters() {
    decomposed = unicode.nfd("{c}")
    if decomposed != "{c}" { expect name_key(decomposed) == name_key("{c}") }
  }
}

test "every space and combining accent is ignored" {
  set_time_limit(120s)
  for c in assigned_characters() {
    // U+0345 is a Greek iota that's written under a letter, and its capital is the letter Ι.
    if c.is_space() or (0x300 <= Int(c) <= 0x36f and Int(c) != 0x345) {
      expect name_key("{c}An{c}n{c}") == "ann"
    }
  }
}

type Retyping = same | upper | lower | spaced | accented

test "a name keeps its key however each character is retyped" (typed: List<(Char, Retyping)>) {
  var name = "", retyped = ""
  for (c, retyping) in typed {
    name.push_char(c)
    retyped.add(match retyping {
      :same => "{c}"
      :upper => unicode.upper("{c}")
      :lower => unicode.lower("{c}")
      :spaced => " {c}\u{2009}"
      :accented => unicode.nfc("{c}\u{301}")
    })
  }

  expect name_key(retyped) == name_key(name)
}
