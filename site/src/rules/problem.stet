// All that the engineer has entered.
import json { Json }
import ./clauses { Clause }
import ./meaning/rejections { ascends, is_named }
import ./settings { Setting, Value }

// `marked` is the position of the setting that she would like to be written last.
pub data Problem { settings: List<Setting> = [], clauses: List<Clause> = [], marked: Size? = none }
  where clauses.all(clause => clause.suits(settings)),
    (marked else -1) < settings.size, "the setting to write last doesn't exist"

Problem is Json

// One write of an order: the setting that's written, and the whole configuration after it.
pub data Step { setting: Size, values: List<Value> }

pub fn Problem.current(self) -> List<Value> { @settings.map(setting => setting.current) }
pub fn Problem.desired(self) -> List<Value> { @settings.map(setting => setting.desired) }

pub fn Problem.unmarked(self) -> Problem { Problem { ..self, marked: none } }

pub fn Step.value(self) -> Value { @values[@setting] }

// The positions of the settings that aren't at their desired values in a configuration.
pub fn Problem.changes_left(self, values: [Value]) -> List<Size> {
  claim ascends(result) and every at in result { at < @settings.size }
  claim every at, setting in @settings { result.has(at) == (values.get(at) != setting.desired) }

  var left = List<Size>()
  for at, setting in @settings {
    if values[at] != setting.desired { left.push(at) }
  }

  left
}

// The positions of the clauses that name a setting.
pub fn Problem.clauses_about(self, setting: Size) -> List<Size> {
  claim ascends(result) and every at in result { at < @clauses.size }
  claim every at, clause in @clauses { result.has(at) == is_named(setting, clause) }

  var found = List<Size>()
  for at, clause in @clauses {
    if clause.mentions().has(setting) { found.push(at) }
  }

  found
}

// The configuration that some steps leave.
pub fn Problem.after(self, steps: [Step]) -> List<Value> { steps.last()?.values else @current() }
