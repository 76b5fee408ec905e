// The example family, for other modules' tests.
import ./family { Family }

pub const example_rules: [u8] = embed "../example/family.json"
pub const example_usage: [u8] = embed "../example/usage.csv"

pub fn example_family() -> Family { Family.read(example_rules) }

// Returns the example family with one piece of its rules rewritten.
pub fn family_with(before: Str, after: Str) -> Family {
  require example_rules.contains(before)

  Family.read(example_rules.replace(before, after))
}

// Returns the example rules with more fields for Maya.
pub fn rules_adding(fields: Str) -> List<u8> {
  example_rules.replace(`"bonuses"`, fields + `, "bonuses"`)
}
