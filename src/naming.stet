// The rules for names: which are valid, how they're drawn, and which are the same.
import unicode
import ./mistakes { Problem }

// Returns a name as it's drawn.
pub fn tidy_name(text: Str) -> Text {
  name = normalized(text)
  if is_blank(name) { fail Problem.blank_name }
  if name.chars.any(is_unprintable) { fail Problem.unprintable }
  name
}

// Returns what a name is compared by, for text that hasn't been tidied and may not be a valid name.
pub fn key_of(text: Str) -> Text { look_of(normalized(text)) }

pub fn normalized(text: Str) -> Text { unicode.nfc(unicode.words(text).join(" ")) }

// Returns a name as it's compared, without the invisible characters that pasted text often has.
pub fn look_of(name: Str) -> Text {
  // Nothing is left out of a name that has no invisible characters.
  claim if name.char_list().all(c => not unicode.is_default_ignorable(c)) {
    result == normalized(name)
  }

  var look = "", follows_ascii = true
  for c in name.chars {
    invariant if name.char_list().all(other => not unicode.is_default_ignorable(other)) {
      look.bytes + _rest.bytes == name.bytes
    }

    if unicode.is_default_ignorable(c) and (follows_ascii or not changes_shape(c)) { continue }
    look.push_char(c)
    follows_ascii = c <= '~'
  }

  normalized(look)
}

// Joiners, variation selectors and tags are invisible, but change the letter or emoji before them.
// U+FE0E and U+FE0F are left out, since they only ask for a symbol in text style or in emoji style.
fn changes_shape(c: Char) -> Bool {
  c is '\u{180b}'..='\u{180f}' | '\u{200c}' | '\u{200d}' | '\u{fe00}'..='\u{fe0d}'
    | '\u{e0020}'..='\u{e007f}' | '\u{e0100}'..='\u{e01ef}'
}

pub fn is_invisible(c: Char) -> Bool { c.is_space() or unicode.is_default_ignorable(c) }

pub fn is_blank(text: Str) -> Bool { text.chars.all(is_invisible) }

// Returns true for control characters, and for the two others that XML can't hold.
fn is_unprintable(c: Char) -> Bool {
  c is '\u{0}'..='\u{1f}' | '\u{7f}'..='\u{9f}' | '\u{fffe}' | '\u{ffff}'
}
