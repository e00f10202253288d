import random
import ./edits { put_setting }
import ./generated { SmallProblem }
import ./samples { dial }
import ./setting_draft { SettingDraft }
import ./settings { Setting }
import ./shorthand { mode }

test "any problem opens as it was saved" (small: SmallProblem) {
  expect read_problem(text_of(small.built())) == small.built()
}

// Ways to spell a name, each with what a reader sees.
const spellings: List<(Text, Text)> = [
  ("Max speed", "Max speed"),
  (" Max speed ", "Max speed"),
  ("Max  speed", "Max speed"),
  ("Max\nspeed", "Max speed"),
  ("Max\u{a0}speed", "Max speed"),
  ("MAX speed", "MAX speed"),
  ("Maxspeed", "Maxspeed"),
  ("D\u{e9}lai", "Délai"),
  ("De\u{301}lai", "Délai"),
  ("Delai", "Delai"),
  ("D\u{435}lai", "Delai, with a Cyrillic e"),
  (" ", ""),
  ("\u{a0}", ""),
]

fn can_tell_apart(seen: [Text]) -> Bool { not seen.has("") and Set.of(seen).size == seen.size }

fn opens(settings: [Setting]) -> Bool {
  _ = read_problem(text_of(Problem { settings })) catch _ { return false }
  true
}

fn can_be_entered(settings: [Setting]) -> Bool {
  var problem = Problem {}
  for setting in settings {
    put_setting(edit problem, none, SettingDraft.from_setting(setting).build()) catch _ {
      return false
    }
  }

  true
}

// Zero-width spaces and joiners, a soft hyphen, direction marks, fillers, selectors, a tag, an
// annotation's anchor and control characters.
const unseen = "\u{200b}\u{200c}\u{200d}\u{2060}\u{feff}\u{34f}\u{ad}\u{200e}\u{200f}\u{61c}"
  + "\u{202e}\u{2066}\u{180e}\u{3164}\u{fe0f}\u{e0041}\u{fff9}\u{0}\u{7f}"

// A spelling, with some of those put in at any places.
data Pick { spelling: u8, seed: u64 }

fn drawn(picks: [Pick]) -> List<(Text, Text)> {
  picks.map(pick => {
    (spelled, seen) = spellings[pick.spelling % spellings.size]
    var rng = random.new(pick.seed), chars = spelled.chars.list()
    extras = unseen.chars.list()
    for _ in 0..rng.below(3) {
      chars.insert(rng.below(chars.size + 1), extras[rng.below(extras.size)])
    }

    (chars.map(char => "{char}").join(""), seen)
  })
}

test "by file or by dialog, settings get in exactly when their names differ by more than case" (
  picks: [Pick; 3],
) {
  names = drawn(picks)
  settings = names.map(((spelled, _)) => dial(spelled, 0, 1))
  is_clear = can_tell_apart(names.map(((_, seen)) => seen.lower_ascii()))
  expect opens(settings) == is_clear and can_be_entered(settings) == is_clear
}

test "by file or by dialog, a mode gets in exactly when its options can be told apart" (
  picks: [Pick; 3],
) {
  names = drawn(picks)
  options = names.map(((spelled, _)) => spelled)

  // The type already rules out the very same spelling twice.
  if Set.of(options).size < options.size { return }
  setting = mode("Mode", options, 0, 1)
  is_clear = can_tell_apart(names.map(((_, seen)) => seen))
  expect opens([setting]) == is_clear and can_be_entered([setting]) == is_clear
}
