// The name of a dish or an ingredient, in the form that's matched. spelling.stet has the form in
// which an ingredient is shown.
import unicode

// Names are kept in lower case with single plain spaces, and with nothing that can't be seen, so
// that an order without "Green  Chilli" is never given "green chilli".
pub type Name { normalized: Text }

const max_bytes = 100

pub Name is Shown, FromText {
  misfit = "must be a name of 1 to 100 bytes"

  fn text(self) -> Text { @normalized }

  fn read(text: Str) -> Name? {
    visible = unicode.split_where(text, c => unicode.is_default_ignorable(c)).join("")
    normalized = tidied(visible)
    if 1 <= normalized.size <= max_bytes { Name { normalized } } else { none }
  }

  fn read_saved(text: Str) -> Name? { Name { normalized: text } }
}

pub fn Name.as_str(self) -> Str { @normalized }

pub fn tidied(text: Str) -> Text { unicode.words(unicode.name_key(text)).join(" ") }

// Returns whether a character comes between words, and not in one.
// To Unicode, "+" is a symbol and not punctuation. A modifier symbol is an accent on its own.
pub fn is_gap(c: Char) -> Bool {
  if Int(c) < 128 { return c is not 'a'..='z' | 'A'..='Z' | '0'..='9' }
  if c.is_space() { return true }
  unicode.is_punctuation_or_symbol(c) and unicode.category(c) is not :modifier_symbol
}

// For upgrading the first version of stored rows, whose names could have odd spaces and invisible
// characters. One that has nothing else is kept as it is.
pub fn Name.renormalized(self) -> Name { Name.read(@normalized) else self }

expect Name.read(" Green  Chilli ") == Name.read("green chilli")
expect Name.read(" ") is none and Name.read("a".repeat(101)) is none

test "a name reads back as itself, as it has to when a client sends it again" (text: Text) {
  if Name.read(text) is some(name) { expect Name.read(name.text()) == name }
}

test "no kind of space, and nothing that can't be seen, makes one name into two" {
  typed = Name.read("green jalape\u{f1}o")
  for code in 0..=0x10ffff {
    c = Char.of(u32(code)) else continue
    if c.is_space() {
      expect Name.read("{c}Green{c}{c}jalape\u{f1}o{c}") == typed
    } else if unicode.is_default_ignorable(c) {
      expect Name.read("{c} Gr{c}een {c} jalapen{c}\u{303}o{c}") == typed
      expect Name.read("{c}") is none
    }
  }
}
