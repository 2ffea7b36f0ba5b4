// What makes two names the same is tested in list.tests, through the reader.

// These are spaces, and characters that NFC composes, reorders or replaces.
const awkward = "e \t\u{a0}\u{2000}\u{301}\u{323}\u{344}\u{37e}\u{212a}\u{1100}\u{1161}\u{200d}"

fn awkward_names() -> List<Text> {
  var names = List<Text>()
  for first in awkward.chars {
    for second in awkward.chars {
      for third in awkward.chars { names.push("{first}{second}{third}a{third}{first}") }
    }
  }

  names
}

// `key_of` rests on this, and so does comparing a name that was tidied with one that wasn't.
test "normalizing twice is the same as once" {
  for name in awkward_names() { expect normalized(normalized(name)) == normalized(name) }
}

test "a name is normalized as if it were always split into words" {
  for name in awkward_names() {
    expect normalized(name) == unicode.nfc(unicode.words(name).join(" "))
  }
}
