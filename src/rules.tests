import json
import ./amendments { RulesFile }
import ./helpers { sample_rules }
import ./written { rules_json }

fn is_accepted(precedence: [Rule]) -> Bool {
  json.try_decode<RulesFile>(rules_json(precedence)) is not none
}

test "no benefit may be left out or repeated" {
  all = sample_rules().precedence
  expect is_accepted(all)
  expect not is_accepted(all[1..])
  expect not is_accepted(all + all[..1])
  expect not is_accepted(all[1..] + all[1..2])
}
