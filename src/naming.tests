// What makes two names the same is tested in list.tests, through the reader.

// These are spaces, and characters that NFC composes, reorders or replaces.
const awkward = "e \t\u{a0}\u{2000}\u{301}\u{323}\u{344}\u{37e}\u{212a}\u{1100}\u{1161}\u{200d}"

// `key_of` rests on this, and so does comparing a name that was tidied with one that wasn't.
test "normalizing twice is the same as once" {
  characters = awkward.char_list()
  for first in characters {
    for second in characters {
      for third in characters {
        once = normalized("{first}{second}{third}a{third}{first}")
        expect normalized(once) == once
      }
    }
  }
}
