// Made-up cases, rules and approvals that several of the command's tests share, as JSON.
import ../cases { Benefit }
import ../main { Files }
import ../rules { Rule }
import ../written { amendment_json, approval_json, award_json, case_json, rules_json, with_fields }

pub fn half_sick(from: Str, to: Str) -> Text {
  with_fields(award_json("sickness", from, to), `"degree": 50`)
}

pub fn sick_for_ten_days(name: Str) -> Text {
  case_json(name, [award_json("sickness", "2026-03-01", "2026-03-10")])
}

pub fn both_in_march(name: Str) -> Text {
  case_json(name, ["sickness", "parental"].map(one => award_json(one, "2026-03-01", "2026-03-31")))
}

pub fn both_into_april() -> Text {
  case_json(
    "Kari",
    ["sickness", "parental"].map(one => award_json(one, "2026-03-01", "2026-04-10")),
  )
}

pub fn sofies_winter() -> Text {
  case_json("Sofie", [
    award_json("parental", "2026-10-01", "2027-01-10"),
    half_sick("2026-10-22", "2027-01-10"),
  ])
}

// The old order, in which only disability has a minimum.
pub fn old_order(disability_minimum: Int = 0) -> Text {
  rules_json(Benefit.all.map(benefit => {
    Rule { benefit, daily_minimum: if benefit == :disability { disability_minimum } else { 0 } }
  }))
}

// No benefit has a minimum.
pub fn in_order(order: [Benefit]) -> Text {
  rules_json(order.map(benefit => Rule { benefit, daily_minimum: 0 }))
}

// Parental comes first, so that a March with both benefits has 24,800 less sickness.
pub fn parental_first() -> Text {
  in_order([:parental, :sickness, :unemployment, :work_assessment, :disability])
}

pub fn protecting(from: Str, disability_minimum: Int) -> Text {
  with_fields(amendment_json(from, old_order(disability_minimum)), `"protects_running": true`)
}

pub const raises_parental = approval_json("V-1", "new_precedence", "raise", ["parental"])
pub const dates_raise_parental = approval_json("V-1", "dated_offsets", "raise", ["parental"])
pub const raises_disability = approval_json("V-6", "protected_minimums", "raise", ["disability"])

pub fn lowers_sickness(reference: Str, up_to: Str? = none) -> Text {
  approval = approval_json(reference, "new_precedence", "lower", ["sickness"])
  if up_to is some(written) { with_fields(approval, `"up_to": ` + written) } else { approval }
}

// Kari's March only passes if one of these approvals lets the new precedence lower her sickness.
pub fn kari_with(listed_approvals: [Text]) -> Files {
  Files([both_in_march("Kari")], parental_first(), listed_approvals)
}
