import ./edits { put_setting }
import ./generated { SmallProblem }
import ./samples { dial }
import ./setting_draft { SettingDraft }
import ./settings { Setting }

test "any problem opens as it was saved" (small: SmallProblem) {
  expect read_problem(text_of(small.built())) == small.built()
}

// Ways to spell a name, each with what a reader sees.
const spellings: List<(Text, Text)> = [
  ("Max speed", "Max speed"),
  (" Max speed ", "Max speed"),
  ("Max  speed", "Max speed"),
  ("Max\nspeed", "Max speed"),
  ("Max\u{a0}speed", "Max speed"),
  ("MAX speed", "MAX speed"),
  ("Maxspeed", "Maxspeed"),
  ("D\u{e9}lai", "Délai"),
  ("De\u{301}lai", "Délai"),
  ("Delai", "Delai"),
  (" ", ""),
  ("\u{a0}", ""),
]

fn can_tell_apart(seen: [Text]) -> Bool { not seen.has("") and Set.of(seen).size == seen.size }

fn opens(settings: [Setting]) -> Bool {
  _ = read_problem(text_of(Problem { settings })) catch _ { return false }
  true
}

fn can_be_entered(settings: [Setting]) -> Bool {
  var problem = Problem {}
  for setting in settings {
    put_setting(edit problem, none, SettingDraft.from_setting(setting).build()) catch _ {
      return false
    }
  }

  true
}

fn drawn(picks: [u8]) -> List<(Text, Text)> { picks.map(pick => spellings[pick % spellings.size]) }

test "by file or by dialog, settings get in exactly when their names differ by more than case" (
  picks: [u8; 3],
) {
  names = drawn(picks)
  settings = names.map(((spelled, _)) => dial(spelled, 0, 1))
  is_clear = can_tell_apart(names.map(((_, seen)) => seen.lower_ascii()))
  expect opens(settings) == is_clear and can_be_entered(settings) == is_clear
}

test "by file or by dialog, a mode gets in exactly when its options can be told apart" (
  picks: [u8; 3],
) {
  names = drawn(picks)
  options = names.map(((spelled, _)) => spelled)

  // The type already rules out the very same spelling twice.
  if Set.of(options).size < options.size { return }
  mode = Setting { ..dial("Mode", 0, 1), kind: :mode, options, high: 2 }
  is_clear = can_tell_apart(names.map(((_, seen)) => seen))
  expect opens([mode]) == is_clear and can_be_entered([mode]) == is_clear
}
