import json
import ./amendments { RulesFile }
import ./helpers { sample_rules }

fn is_accepted(precedence: List<Rule>) -> Bool {
  listed = precedence.map(rule => `{"daily_minimum":0,"benefit":"` + rule.benefit.name + `"}`)
  json.try_decode<RulesFile>(`{"precedence":[` + listed.join(",") + "]}") is not none
}

test "no benefit may be left out or repeated" {
  all = sample_rules().precedence
  expect is_accepted(all)
  expect not is_accepted(all[1..])
  expect not is_accepted(all + all[..1])
  expect not is_accepted(all[1..] + all[1..2])
}
