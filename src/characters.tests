// Each difference that never counts is tried on all the characters that it covers, in whole names.
import ./names { Matcher, Rules, clash }

// The characters that have one of Unicode's properties.
fn chars_with(property: Str) -> List<Char> {
  var chars = List<Char>()
  for range in (unicode.property_ranges(property) else panic("no such property")).chunks(2) {
    for code in range[0]..=range[1] { chars.push(Char.of(u32(code)) else continue) }
  }

  chars
}

// Those that come out differently in the middle of a word from the text that they should match.
fn exceptions(chars: [Char], should_match: fn(Char) -> Text) -> List<Text> {
  expect not chars.is_empty()
  matcher = Matcher(Rules {})
  chars
    .filter(char => matcher.key("n{char}r") != matcher.key("n{should_match(char)}r"))
    .map(char => Int(char).hex(4))
}

test "the case of no letter counts" {
  expect exceptions(chars_with("Cased"), char => unicode.upper("{char}")) == []
  expect exceptions(chars_with("Cased"), char => unicode.lower("{char}")) == []
  expect clash(Rules {}, "Yıldız", each("YILDIZ", "Yildiz", "YİLDİZ"))
}

test "a styled or joined letter is the same as its plain form" {
  letters_with_forms = chars_with("Changes_When_NFKC_Casefolded")
    .filter(char => unicode.nfkd("{char}").chars.all(unicode.is_letter))
    .filter(char => not unicode.is_default_ignorable(char))

  // ℠ and ™ are symbols.
  expect exceptions(letters_with_forms, char => unicode.lower(unicode.nfkd("{char}")))
    == ["2120", "2122"]
  expect clash(Rules {}, "Noor", each("𝐍𝐎𝐎𝐑", "ℕoor", "ᴺoor"))
}

test "the second edition differs in just the listed look-alikes, in all of their forms" {
  first = Matcher(Rules {}, :first)
  second = Matcher(Rules {}, :second)
  pairs = [("ø", "o"), ("ł", "l"), ("đ", "d"), ("ħ", "h"), ("ی", "ي"), ("ى", "ي"), ("ک", "ك")]
  wrong = chars_with("Assigned").filter(char => {
    var expected = first.key(if char is '™' | '℠' { "n®r" } else { "n{char}r" }) else ""
    for (look_alike, letter) in pairs { expected = expected.replace(look_alike, letter) }
    second.key("n{char}r") != expected
  })

  expect wrong.map(char => Int(char).hex(4)) == []
}

test "no Latin accent counts" {
  accents = chars_with("Mark").filter(char => {
    // These are Unicode's blocks of diacritical marks for letters. U+0345 is a Greek iota.
    char is '\u{300}'..='\u{344}' | '\u{346}'..='\u{36f}' | '\u{1ab0}'..='\u{1aff}'
      | '\u{1dc0}'..='\u{1dff}' | '\u{fe20}'..='\u{fe2f}'
  })

  expect exceptions(accents, _ => "") == []
}

test "no Arabic vowel sign counts, in any of its forms" {
  signs = chars_with("scx=Arabic").filter(char => {
    parts = unicode.nfkd("{char}").trim_prefix(" ").trim_prefix("\u{640}")
    parts.chars.all(part => unicode.category(part) is :nonspacing_mark)
  })

  // U+102E0 is a Coptic sign for thousands, which Arabic texts borrow.
  expect exceptions(signs, _ => "") == ["102e0"]
  expect clash(Rules {}, "الرحمن", "الرحمٰن")
  expect clash(Rules {}, "نور", each("ن\u{8e5}ور", "نو\u{6e1}ر", "ن\u{fe78}ور"))
}

test "no invisible character counts" {
  expect exceptions(chars_with("Default_Ignorable_Code_Point"), _ => "") == []

  // These two marks may be typed in either order, and a joiner between them doesn't change that.
  expect clash(Rules {}, "क\u{93c}\u{94d}", "क\u{94d}\u{200d}\u{93c}")
}

test "the script of no digit counts" {
  // Unicode keeps each script's ten digits together, and in order.
  digits = chars_with("Decimal_Number")
  expect exceptions(digits, digit => "{(digits.find(digit) else 0) % 10}") == []
}

test "all punctuation separates words" {
  expect exceptions(chars_with("Punctuation") + chars_with("White_Space"), _ => " ") == []
}

test "a rule that leaves out a punctuation mark or a symbol leaves out just that" {
  no_rules = Matcher(Rules {})
  signs = (chars_with("Punctuation") + chars_with("Symbol")).filter(
    char => no_rules.key("{char}") is none
  )  // Those such as ㎏ are letters in another form.
  wrong = signs.filter(char => {
    Matcher(Rules { same_spellings: [["", "{char}"]] }).key("Sa{char}id 24") != "said 24"
  })

  expect not signs.is_empty() and wrong.map(char => Int(char).hex(4)) == []
}

test "no letter is lost, and no mark of a script that writes its vowels with them" {
  matcher = Matcher(Rules {})
  for script in ["Latin", "Arabic", "Cyrillic", "Devanagari", "Malayalam", "Thai", "Hiragana"] {
    for char in chars_with(script) {
      is_mark = unicode.category(char) is :nonspacing_mark | :spacing_mark
      is_kept = unicode.is_letter(char) or (is_mark and script is not "Arabic" | "Cyrillic")
      if not is_kept or unicode.nfkd("{char}") != "{char}" { continue }
      expect matcher.key("n{char}r") is some(key) and key.char_count() >= 3 and not key.has(' ')
    }
  }

  expect not clash(Rules {}, "か", "が")
}
