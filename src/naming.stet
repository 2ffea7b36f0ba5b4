// The rules for names: which are valid, how they're drawn, and which are the same.
import unicode
import ./mistakes { Problem }

// Returns a name as it's drawn.
pub fn tidy_name(text: Str) -> Text {
  name = normalized(text)
  if is_blank(name) { fail Problem.blank_name }
  if name.chars.any(is_unprintable) { fail Problem.unprintable }
  name
}

pub fn normalized(text: Str) -> Text {
  unicode.nfc(if has_tidy_spaces(text) { text } else { unicode.words(text).join(" ") })
}

// Most names do, and so needn't be split into words each time that they're compared.
fn has_tidy_spaces(text: Str) -> Bool {
  text.split(' ').all(word => not word.is_empty() and not word.chars.any(c => c.is_space()))
}

// Two names are the same if their keys are. A key is the normalized name, without the invisible
// characters that pasted text often has. `text` needn't be tidy, or a valid name.
pub fn key_of(text: Str) -> Text {
  // Nothing is left out of a name that has no invisible characters.
  claim if normalized(text).char_list().all(c => not unicode.is_default_ignorable(c)) {
    result == normalized(text)
  }

  name = normalized(text)
  var key = "", follows_ascii = true
  for c in name.chars {
    invariant if name.char_list().all(other => not unicode.is_default_ignorable(other)) {
      key.bytes + _rest.bytes == name.bytes
    }

    if is_invisible(c) and (follows_ascii or not changes_shape(c)) { continue }
    key.push_char(c)
    follows_ascii = c <= '~'
  }

  // Leaving a character out may bring two spaces together, or a letter and its accent.
  if key == name { key } else { normalized(key) }
}

// Joiners, variation selectors and tags are invisible, but change the letter or emoji before them.
// U+FE0E and U+FE0F are left out, since they only ask for a symbol in text style or in emoji style.
fn changes_shape(c: Char) -> Bool {
  c is '\u{180b}'..='\u{180f}' | '\u{200c}' | '\u{200d}' | '\u{fe00}'..='\u{fe0d}'
    | '\u{e0020}'..='\u{e007f}' | '\u{e0100}'..='\u{e01ef}'
}

// An invisible character, such as a soft hyphen, takes no room. So a space isn't one.
pub fn is_invisible(c: Char) -> Bool { unicode.is_default_ignorable(c) }

pub fn is_space_or_invisible(c: Char) -> Bool { c.is_space() or is_invisible(c) }

pub fn is_blank(text: Str) -> Bool { text.chars.all(is_space_or_invisible) }

// Returns true for control characters, and for the two others that XML can't hold.
fn is_unprintable(c: Char) -> Bool {
  c is '\u{0}'..='\u{1f}' | '\u{7f}'..='\u{9f}' | '\u{fffe}' | '\u{ffff}'
}
