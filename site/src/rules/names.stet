// The rule for the names of settings and of their options.
//
// An order gives those by name alone, so a reader has to be able to tell them apart. `check_names`
// is the whole rule, and nothing gets in by the dialog or from a file without passing it.
//
// Work that a browser has already saved gets a weaker check, which is just that a mode's options
// `are_filled_and_unequal`. That work may be older than the rule, and anything that breaks a
// `where` on Setting can't be read at all. So she would lose it, when she only has to rename
// something.
import unicode
import ./refusal { Refusal }
import ./settings { Setting }

// The setting is to have this `position` among `all`, or else be added to them. Case tells two
// options apart, but not two settings.
pub fn check_names(setting: Setting, all: [Setting], position: Size?) {
  key = unicode.name_key(as_seen(setting.name))
  if key.is_empty() { fail Refusal { reason: "Every setting needs a name." } }
  for at, other in all {
    if position != at and unicode.name_key(as_seen(other.name)) == key {
      fail Refusal { reason: "There's already a setting called {other.name}." }
    }
  }

  if not are_filled_and_unequal(setting.options.map(option => as_seen(option))) {
    fail Refusal { reason: "{setting.name} has an option that's blank, or reads like another." }
  }
}

// The dialog reads its fields in turn, so it complains of a blank name before it has a Setting.
pub fn check_typed_name(name: Str) {
  if as_seen(name).is_empty() { fail Refusal { reason: "Give the setting a name." } }
}

// No Setting could be built from options that fail the weaker check. The dialog also asks for two.
pub fn check_typed_options(options: [Text]) {
  if options.size < 2 or not are_filled_and_unequal(options) {
    fail Refusal { reason: "A mode needs at least two options, all different." }
  }
}

// This compares exact text, which is enough to find an option by its name. Two that pass may still
// read the same.
pub fn are_filled_and_unequal(names: [Text]) -> Bool {
  names.all(name => not name.is_empty() and names.count(other => other == name) == 1)
}

// A name as a browser draws it.
fn as_seen(name: Str) -> Text {
  shown = unicode.split_where(name, is_unseen).join("")
  unicode.nfc(unicode.words(shown).join(" "))
}

// Unicode's list of what's invisible leaves out control characters, and the marks round an
// annotation.
fn is_unseen(char: Char) -> Bool {
  unicode.is_default_ignorable(char)
    or (unicode.category(char) == :control and not char.is_space())
    or char is '\u{fff9}'..='\u{fffb}'
}
