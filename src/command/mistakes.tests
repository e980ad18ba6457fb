// Mistakes in the files: where each is said to be, and which of several is reported.
import server/scenarios
import ../main { Files, examples, message_of, refused }
import ../written { amended, amendment_json, award_json, case_json, with_fields }
import ./samples { in_order, lowers_sickness, old_order, parental_first, sick_for_ten_days }

test "a mistake in any file is refused, and says where it is" with scenarios {
  degree = Files { ..examples, cases: examples.cases.replace(`"degree": 60`, `"degree": 101`) }
  expect message_of(degree.run(), 2).contains("cases[0].awards[1].degree")

  repeated = Files { ..examples, rules: examples.rules.replace("parental", "sickness") }
  expect message_of(repeated.run(), 2).contains("exactly once")

  negative = Files { ..examples, rules: examples.rules.replace("250", "-250") }
  expect message_of(negative.run(), 2).contains("precedence[2].daily_minimum")

  // If this were skipped, the approval would have no limit.
  misspelled = Files { ..examples, approved: examples.approved.replace("up_to", "upto") }
  expect message_of(misspelled.run(), 2).contains("upto isn't allowed")
}

test "two awards of one benefit can't share a day, even with another between them" with scenarios {
  kari = case_json("Kari", [
    award_json("sickness", "2026-03-01", "2026-03-10"),
    award_json("parental", "2026-03-01", "2026-03-10"),
    award_json("sickness", "2026-03-10", "2026-03-20"),
  ])
  expect Files([kari], old_order(), []).run()
    == refused(`cases: "cases[0]": two awards of the same benefit share a day`)
}

fn kari_under(rules_file: Str) -> Files { Files([sick_for_ten_days("Kari")], rules_file, []) }

const without_disability = in_order([:sickness, :parental, :unemployment, :work_assessment])
const not_once = "the precedence has to list each benefit exactly once"

test "the original precedence can't leave a benefit out" with scenarios {
  expect kari_under(without_disability).run() == refused("rules: {not_once}")
}

test "an amendment can't repeat a benefit, even if no case reaches it" with scenarios {
  sickness_twice = in_order([:sickness, :parental, :unemployment, :work_assessment, :sickness])
  rules_file = amended(old_order(), [
    amendment_json("2027-01-01", parental_first()),
    amendment_json("2028-01-01", sickness_twice),
  ])
  expect kari_under(rules_file).run() == refused("rules: \"amendments[1]\": {not_once}")
}

test "a precedence is checked after the rest of its object, and before the next" with scenarios {
  incomplete = amendment_json("2027-01-01", without_disability)
  with_null = with_fields(incomplete, `"protects_running": null`)
  expect kari_under(amended(without_disability, [with_null])).run()
    == refused(`rules: "amendments[0].protects_running": is null`)
  expect kari_under(amended(without_disability, [incomplete, with_null])).run()
    == refused("rules: \"amendments[0]\": {not_once}")
}

test "the cases are checked first, then the rules and the approvals, and then Python is asked"
    with scenarios {
  early = case_json("Ola", [award_json("sickness", "2023-12-31", "2024-01-05")])
  in_may = amendment_json("2026-05-01", old_order())
  one_day_twice = amended(old_order(), [in_may, in_may])
  blank_limit = lowers_sickness("V-1", up_to: "null")
  expect Files([early, early], without_disability, [blank_limit]).run()
    == refused(`cases: two cases have the name "Ola"`)
  expect Files([early], one_day_twice, [blank_limit]).run()
    == refused("rules: two amendments are from 2026-05-01")
  expect Files([early], old_order(), [blank_limit]).run()
    == refused(`approved: "approved[0].up_to": is null`)
}
