import unicode

// A botanical name, such as "Cucurbita pepo". It can only be made by `Species.named`, so two
// spellings of one name can't hide a crossing.
pub type Species { pub readonly name: Text }

// Keeps the genus and the species, and drops what follows, since a subspecies or a "var." still
// crosses with the rest of its species. A hybrid's sign goes too, as packets often leave it out.
pub fn Species.named(typed: Str) -> Species? {
  plain = unicode.name_key(typed).replace("×", " ").replace("\u{a0}", " ")
  words = plain.words().list().filter(word => word != "x")
  if words.is_empty() { return none }
  Species { name: capitalized(words[..min(2, words.size)].join(" ")) }
}

// A name that's pasted from a catalog runs from its first letter to the next mark, such as a comma
// or a bracket. This is apart from `named`, which has to go on reading saved gardens as it always
// has.
pub fn Species.from_typing(typed: Str) -> Species? {
  visible = as_seen(typed)
  (_, from_first_letter) = unicode.split_prefix_where(visible, char => not is_letter(char))

  // A period stays, so that an abbreviation can be refused.
  (name, _) = unicode.split_prefix_where(
    from_first_letter,
    char => is_letter(char) or char.is_space() or char is '-' | '.' | '×',
  )
  Species.named(unicode.words(name).join(" "))
}

// Whether the text has this name anywhere in it, as whole words.
pub fn Species.is_named_in(self, typed: Str) -> Bool {
  plain = unicode.name_key(as_seen(typed))
  words =
    unicode.split_where(plain, char => not is_letter(char)).filter(word => not word.is_empty())
  " {words.join(" ")} ".contains(" {unicode.name_key(@name).replace("-", " ")} ")
}

// "C. pepo", "Cucurbita pepo," or just "pepo" wouldn't be matched with "Cucurbita pepo".
pub fn Species.is_written_out(self) -> Bool {
  (genus, some(epithet)) = @name.cut(' ') else return false
  genus.size > 1 and is_word(genus) and is_word(epithet)
}

// A word may have a hyphen inside it, as "bursa-pastoris" does.
fn is_word(text: Str) -> Bool {
  text.split('-').list().all(part => not part.is_empty() and part.char_list().all(is_letter))
}

// An accent counts as part of its letter.
fn is_letter(char: Char) -> Bool {
  is_written = unicode.is_letter(char) or unicode.mark_category(char) is not none
  is_written and not unicode.is_default_ignorable(char)
}

fn as_seen(text: Str) -> Text {
  unicode.split_where(text, unicode.is_default_ignorable).join("")
}

fn capitalized(text: Str) -> Text {
  initial = text.first_bytes(1)
  "{initial.upper_ascii()}{text[initial.size..]}"
}

pub Species is StandIn {
  fn stand_in(self) -> Text { @name }
  fn from_stand_in(take name: Text) -> Species? { Species.named(name) }
}

test "case, spaces and whatever follows the species make no difference" {
  typed = each("Cucurbita pepo", " cucurbita   PEPO ", "Cucurbita\u{a0}pepo var. turbinata")
  expect Species.named(typed)?.name == "Cucurbita pepo"
}

test "any kind of space ends a word, and so does a comma" {
  typed = each(
    "Cucurbita\u{2009}pepo L",
    "Cucurbita \u{202f}pepo",
    "Cucurbita \u{feff}pepo",
    "Cucurbita pepo, 'Table Queen'",
  )
  expect Species.from_typing(typed)?.name == "Cucurbita pepo"
  expect Species.named(typed)?.is_written_out() == false
}

// Otherwise the form could accept a name that a file or a reload turns into another.
test "a species reads back as itself" (draws: [u8; 6]) {
  pieces = ["Zea", "mays", "é", "x", "×", ".", ",", " ", "\u{a0}", "\u{2003}", "\u{feff}"]
  species = Species.from_typing(draws.map(draw => pieces[draw % pieces.size]).join("")) else return
  expect Species.named(species.name) == species
}

test "a hybrid is the same with or without its sign" {
  typed = each("Mentha × piperita", "Mentha ×piperita", "Mentha x piperita")
  expect Species.named(typed)?.name == "Mentha piperita"
}

expect Species.named("Cucurbita pepo") != Species.named("Cucurbita maxima")
expect Species.named("  ") is none
