// Says what a sheet's cell means.
import unicode
import ./naming

pub type Meaning = yes | no | unclear | value

// `given` has the words of `--yes` and `--no`, by their keys.
pub type Marks { given: Map<Text, Meaning> }

pub data WrongWord { message: Text }

pub fn Marks.of(yes_words: [Text], no_words: [Text]) -> Marks {
  var given = Map<Text, Meaning>()
  for word in yes_words { given[caseless_key_of_word(word, "--yes")] = :yes }
  for word in no_words {
    if given.get_or_insert(caseless_key_of_word(word, "--no"), :no) == :yes {
      fail WrongWord { message: "\"{word}\" is given to both --yes and --no" }
    }
  }

  Marks { given }
}

pub fn Marks.meaning(self, cell: Str) -> Meaning {
  if naming.is_blank(cell) { return :no }
  key = caseless_key(cell)
  @given.get(key) else usual_meaning(key)
}

table usual_meaning(key: Str) -> Meaning {
  "yes" or "y" or "true" or "✓" or "✔" or "✅" => :yes
  "no" or "n" or "false" or "n/a"              => :no
  "-" or "–" or "—" or "✕" or "✗" or "✘" or "❌" => :no
  "x" or "×"                                   => :unclear
  else                                         => :value
}

fn caseless_key_of_word(word: Str, option: Str) -> Text {
  if naming.is_blank(word) { fail WrongWord { message: "{option}: the word is blank" } }
  caseless_key(word)
}

// Marks are compared as names are, but ignoring case. Case folding only treats equivalent spellings
// alike once they're decomposed, and a selector between two accents would keep them out of order.
fn caseless_key(mark: Str) -> Text {
  plain = mark.replace("\u{fe0e}", "").replace("\u{fe0f}", "")
  naming.key_of(unicode.fold_full(unicode.nfd(plain)))
}
