// An ingredient's name as it's shown. A zero-width joiner or non-joiner changes the shape of the
// letters around it, so it's kept, though it makes no difference to what the name matches.
import unicode
import ./name { Name }

// Compare two ingredients by their `key`.
pub type Spelling { pub readonly key: Name, with_joiners: Text? = none }

pub fn Spelling.new(take key: Name) -> Spelling { Spelling { key } }

pub Spelling is Shown, FromText {
  misfit = Name.misfit

  fn text(self) -> Text { @with_joiners else @key.text() }

  fn read(text: Str) -> Spelling? {
    if has_joiner(text) {
      from_shown(name.tidied(visible_part(text)))
    } else {
      Spelling(try Name.read(text))
    }
  }

  fn read_saved(text: Str) -> Spelling? {
    if has_joiner(text) and from_shown(text) is some(spelling) { return spelling }
    Spelling(try Name.read_saved(text))
  }
}

// As `Name.renormalized`.
pub fn Spelling.renormalized(self) -> Spelling { Spelling.read(@text()) else self }

fn from_shown(shown: Str) -> Spelling? {
  Spelling { key: try Name.read(shown), with_joiners: if has_joiner(shown) { shown } else { none } }
}

fn has_joiner(text: Str) -> Bool { text.contains("\u{200c}") or text.contains("\u{200d}") }

// Drops all that can't be seen, apart from joiners that are inside a word.
fn visible_part(text: Str) -> Text {
  var kept = "", joiners = "", is_in_word = false
  for c in text.chars {
    if c is '\u{200c}' | '\u{200d}' { joiners.push_char(c) }
    if unicode.is_default_ignorable(c) { continue }

    if is_in_word and not name.is_gap(c) { kept.add(joiners) }
    joiners = ""
    kept.push_char(c)
    is_in_word = not name.is_gap(c)
  }

  kept
}

test "joiners make no difference to which names are accepted, or to what they match" (
  parts: List<Text>,
) {
  spelling = Spelling.read(parts.join("\u{200d}"))
  expect spelling?.key == Name.read(parts.join(""))
  if spelling is some(it) { expect Spelling.read_saved(it.text()) == it }
}
