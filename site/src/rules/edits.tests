import random
import ./generated { SmallProblem }
import ./model
import ./setting_draft { SettingDraft }
import ./settings { Kind, no_limits }
import ./wording { sentence }

// Each clause as the engineer reads it.
fn sentences(problem: Problem) -> List<(Text, Bool)> {
  problem.clauses.map(clause => (sentence(clause, problem.settings), clause.is_on))
}

test "deleting a setting leaves every sentence that doesn't have its name" (small: SmallProblem) {
  original = small.built()
  for at, setting in original.settings {
    var problem = copy original
    remove_setting(edit problem, at)
    expect problem.settings == original.settings.filter(other => other.name != setting.name)
    expect sentences(problem)
      == sentences(original).filter(((text, _)) => not text.contains(setting.name))
  }
}

fn allowed_names(setting: Setting) -> List<Text> {
  model.allowed_values(setting).map(value => setting.show(value)).sorted()
}

test "a mode's options can be shuffled and added to, and the problem stays the same" (
  small: SmallProblem,
  seed: u8,
) {
  original = small.built()
  var problem = copy original, rng = random.new(seed)
  for at, setting in original.settings {
    var draft = SettingDraft.from_setting(setting)
    rng.shuffle(edit draft.options)
    put_setting(edit problem, at, draft.build())
    expect problem.settings[at].show(problem.settings[at].current) == setting.show(setting.current)
    expect problem.settings[at].show(problem.settings[at].desired) == setting.show(setting.desired)
    expect allowed_names(problem.settings[at]) == allowed_names(setting)
  }

  expect sentences(problem) == sentences(original)
  expect model.fewest_writes(problem) == model.fewest_writes(original)

  for at, setting in original.settings {
    var draft = SettingDraft.from_setting(setting)
    draft.options.insert(0, "Coasting")
    put_setting(edit problem, at, draft.build())
  }

  expect sentences(problem) == sentences(original)
}

test "an option can be dropped exactly when no clause has it" (small: SmallProblem) {
  original = small.built()
  for at, setting in original.settings {
    for option in setting.options {
      options: List<Text> =
        setting.options.map(it => if it == option { "Coasting" } else { copy it })
      is_used = sentences(original).any(((text, _)) => {
        text.contains("{setting.name} is {option}")
          or text.contains("{setting.name} is not {option}")
      })

      var problem = copy original
      if is_used {
        expect put_setting(edit problem, at, Setting { ..setting, options }) fails Refusal {
          reason: "A clause still uses the option {option}.",
        }
      } else {
        put_setting(edit problem, at, Setting { ..setting, options })
      }

      expect sentences(problem) == sentences(original)
    }
  }
}

test "entering a value changes that value alone" (small: SmallProblem) {
  original = small.built()
  var problem = copy original
  for at, setting in original.settings {
    set_value(edit problem, at, :current, setting.entry(setting.desired))
    expect problem.settings[at] == Setting { ..setting, current: setting.desired }
    set_value(edit problem, at, :desired, setting.entry(setting.current))
  }

  swap_ends(edit problem)
  expect problem == original
}

test "a setting that's opened and saved is unchanged" (small: SmallProblem) {
  original = small.built()
  var problem = copy original
  for at, setting in original.settings {
    put_setting(edit problem, at, SettingDraft.from_setting(setting).build())
  }

  expect problem == original
}

test "a setting's kind can change exactly when no clause names it" (small: SmallProblem) {
  original = small.built()
  for at, setting in original.settings {
    kind: Kind = if setting.kind == :speed { :number } else { :speed }
    changed = Setting { ..setting, kind, limits: no_limits }
    var problem = copy original
    if sentences(original).any(((text, _)) => text.contains(setting.name)) {
      expect put_setting(edit problem, at, changed) fails Refusal { .. }
    } else {
      put_setting(edit problem, at, changed)
      expect problem.settings[at] == changed
    }
  }
}

fn marked_name(problem: Problem) -> Text? { problem.marked.map(at => problem.settings[at].name) }

test "the mark stays with its setting until that's deleted" (small: SmallProblem, pick: u8) {
  var original = small.built()
  set_mark(edit original, pick % original.settings.size, true)
  name = marked_name(original) else panic("a setting was just marked")
  for at, setting in original.settings {
    var problem = copy original
    put_setting(edit problem, at, SettingDraft.from_setting(setting).build())
    swap_ends(edit problem)
    expect marked_name(problem) == name
    remove_setting(edit problem, at)
    expect marked_name(problem) == if setting.name == name { none } else { some(name) }
  }
}
