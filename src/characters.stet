// What the characters of a name count as, whatever a desk's rules say.
import unicode
import ./editions { Edition }

// Removes the differences that never count: case, accents, invisible characters, presentation
// forms, look-alikes, and the script that a digit is written in.
pub fn fold(text: Str, edition: Edition) -> List<Char> {
  // These have to go before the rest is decomposed. An invisible character would keep the marks
  // around it out of order, and a lone vowel sign would leave a space.
  var folded = List<Char>(), visible = ""
  for char in text.chars {
    if unicode.is_default_ignorable(char) or is_lone_vowel_sign(char) { continue }
    if is_lone_accent(char) or is_trademark_sign(char, edition) {
      folded += decompose(replace(edit visible, "")) + [char]
    } else {
      visible.push_char(char)
    }
  }

  folded += decompose(visible)
  if edition.has(:look_alikes) { folded.map(usual_letter) } else { folded }
}

// Unicode keeps these letters apart, but a reader doesn't.
table usual_letter(char: Char) -> Char {
  'ø'                    => 'o'
  'ł'                    => 'l'
  'đ'                    => 'd'
  'ħ'                    => 'h'
  '\u{6cc}' or '\u{649}' => '\u{64a}'  // Persian yeh and alef maksura are yeh.
  '\u{6a9}'              => '\u{643}'  // Persian kaf is kaf.
  else                   => char
}

fn decompose(text: Str) -> List<Char> {
  var chars = List<Char>()
  for char in unicode.nfkd(unicode.fold_full(unicode.nfkd(text))).chars {
    if not is_accent(char) { chars.push(plain_form(char)) }
  }

  chars
}

// One such as ´ is kept as punctuation. Unicode takes it for an accent on a space, so a rule that
// listed it would be about spaces.
fn is_lone_accent(char: Char) -> Bool {
  unicode.is_punctuation_or_symbol(char) and decompose("{char}") == [' ']
}

// These are kept as symbols, as ® is. Unicode takes them for the letters TM and SM.
fn is_trademark_sign(char: Char, edition: Edition) -> Bool {
  edition.has(:trademark_symbols) and char is '™' | '℠'
}

fn plain_form(char: Char) -> Char {
  if unicode.digit_value(char) is some(digit) { return Char(u8('0' + digit)) }
  if char == 'ı' { 'i' } else { char }  // Unicode doesn't fold it, though its capital is I.
}

// Covers Latin accents, and Arabic's vowel signs and the tatweel that stretches a word. The marks
// of other scripts are kept, since in Hindi, say, they're most of the vowels.
fn is_accent(char: Char) -> Bool {
  match char {
    '\u{300}'..='\u{36f}' | '\u{1ab0}'..='\u{1aff}' | '\u{1dc0}'..='\u{1dff}' => true
    '\u{fe20}'..='\u{fe2f}' => true
    // Unicode doesn't put these in Arabic's script, because Syriac has them too.
    '\u{640}' | '\u{64b}'..='\u{655}' | '\u{670}' => true
    else => unicode.category(char) is :nonspacing_mark and unicode.script(char) is :arabic
  }
}

// Arabic's vowel signs as presentation forms, which text that's copied from a PDF often has.
fn is_lone_vowel_sign(char: Char) -> Bool {
  char is '\u{fc5e}'..='\u{fc63}' | '\u{fe70}'..='\u{fe72}' | '\u{fe74}' | '\u{fe76}'..='\u{fe7f}'
}

pub fn is_in_word(char: Char) -> Bool {
  unicode.is_letter(char)
    or unicode.is_digit(char)
    or unicode.category(char) is :nonspacing_mark | :spacing_mark
}

// Such a name could pass for another, as "Nооr" does with a Cyrillic "о".
pub fn has_mixed_alphabets(folded: [Char]) -> Bool {
  scripts = folded.filter(unicode.is_letter).map(unicode.script)
  scripts.has(:latin) and (scripts.has(:cyrillic) or scripts.has(:greek))
}
