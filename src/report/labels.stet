// How every part of the report names a requirement and its conditions.
import ../records { Condition, Requirement }

// Returns a name such as "merging (light: dark)".
pub fn label(requirement: Requirement) -> Text {
  "{requirement.skill} ({describe(requirement.conditions)})"
}

pub fn describe(conditions: [Condition]) -> Text {
  if conditions.is_empty() { return "any conditions" }

  conditions.map(condition => "{condition.kind}: {condition.value}").join(", ")
}
