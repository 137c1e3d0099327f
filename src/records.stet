// What the instructor writes down: lessons, and the requirements that they have to meet.
import time

pub type Outcome = alone | prompted | failed

// One fact about the road, such as that the light was dark.
pub data Condition { kind: Text, value: Text }

pub data Lesson {
  line: Size,  // Where it is in the lessons file, so that the report can cite it.
  date: time.Date,
  skill: Text,
  conditions: List<Condition>,
  outcome: Outcome,
}

pub type Times = Size where it >= 1

// The skill has to be shown in all of these conditions at once, on `times` different days.
pub data Requirement { skill: Text, conditions: List<Condition>, times: Times, within_days: Size }
