// The example gown and its bride, which README.md shows.
import ./samples { Sample }

pub const outlines: Str = embed "../example/gown.outlines"
pub const rules: Str = embed "../example/gown.rules"
pub const bride: Str = embed "../example/bride.measurements"

// Her outlines without their record, as the scripts in test/ expect them.
pub const fitted: Str = embed "../test/expected/bride.outlines"

pub fn sample(client: Str = bride) -> Sample { Sample { outlines, rules, client } }

// The same, with the lines that README.md gives for truing the armhole.
pub fn sample_to_true(client: Str = bride) -> Sample {
  truing_rules = rules.replace("allowance 25", "ease 20\ntrue sleeve top 0,15")
  Sample { outlines, rules: truing_rules, client }
}
