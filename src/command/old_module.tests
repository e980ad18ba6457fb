// What the command does if the old module fails, or leaves a payment out.
import server/scenarios { CommandResult }
import ../cases { Award }
import ../main { Files, examples, message_of }
import ../old_system { OldSystem }
import ../written { award_json, case_json }
import ./samples {
  both_in_march, dates_raise_parental, half_sick, lowers_sickness, old_order, parental_first,
  raises_parental, sick_for_ten_days,
}

test "if Python fails on the last case, no report is printed" with scenarios {
  early = Files { ..examples, cases: examples.cases.replace("2026-05-04", "2023-05-04") }
  expect message_of(early.run(), 3)
    .contains("16 June: the old module failed: ValueError: there are no rates for 2023-05-04")
}

test "an award before 2024 is the old module's failure, and its case is named" with scenarios {
  early = case_json("Ola", [award_json("sickness", "2023-12-31", "2024-01-05")])
  listed = [both_in_march("Kari"), early]
  ran = Files(listed, parental_first(), [raises_parental, lowers_sickness("V-2")]).run()
  expect message_of(ran, 3).starts_with("benefit-periods: Ola: the old module failed: ")
}

// The real old module, but with these payments left out of its answers.
type ForgetfulModule { left_out: List<Text> }

ForgetfulModule is OldSystem {
  forward daily_rates

  fn monthly_payments(self, awards: [Award]) -> OldSystem.monthly_payments {
    answer = OldSystem.monthly_payments(awards)
    :ok(listed) = answer else return answer
    :ok(listed.filter(one => not @left_out.has("{one.month} {one.benefit.name}")))
  }
}

fn sofie_with_parental_from(from: Str) -> Text {
  case_json("Sofie", [
    award_json("parental", from, "2026-12-31"),
    half_sick("2026-12-07", "2026-12-31"),
  ])
}

fn sofie_lacks(payment: Str) -> CommandResult {
  CommandResult {
    exit_code: 3,
    stderr: "benefit-periods: Sofie: the old module failed: it listed no payment for {payment}\n",
  }
}

test "a case that should fail doesn't pass if the old module lists no payments"
    with scenarios,
      OldSystem = ForgetfulModule { left_out: ["2026-12 sickness", "2026-12 parental"] } {
  listed = [sick_for_ten_days("Ola"), sofie_with_parental_from("2026-12-01")]
  expect Files(listed, old_order(), [dates_raise_parental]).run() == sofie_lacks("2026-12 sickness")
}

test "a payment that's missing in another month stops the report too"
    with scenarios, OldSystem = ForgetfulModule { left_out: ["2026-12 parental"] } {
  files = Files([sofie_with_parental_from("2026-11-01")], old_order(), [dates_raise_parental])
  expect files.run(each("--month 2026-11", "--month 2062-03")) == sofie_lacks("2026-12 parental")
}

test "the old module has to list a payment of 0"
    with scenarios, OldSystem = ForgetfulModule { left_out: ["2026-11 parental"] } {
  awards = ["sickness", "parental"].map(one => award_json(one, "2026-11-01", "2026-11-30"))
  expect Files([case_json("Sofie", awards)], old_order(), []).run()
    == sofie_lacks("2026-11 parental")
}
