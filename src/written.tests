// Writes the JSON of the three input files, for the tests that read them.
import json
import ./rules { Rule }

// Adds fields, such as `"degree": 50`, at the end of a JSON object.
pub fn with_fields(object: Str, fields: Str) -> Text { "{object[..object.size - 1]}, {fields}}" }

// At this income, sickness pays 1,000 a day, parental 800 and unemployment 620.
pub fn award_json(benefit: Str, from: Str, to: Str) -> Text {
  json.object()
    .put("benefit", benefit)
    .put("from", from)
    .put("to", to)
    .put("yearly_income", 365_000)
    .finish()
}

pub fn case_json(name: Str, awards: [Text]) -> Text {
  `{"name": ` + json.quote(name) + `, "awards": [` + awards.join(", ") + "]}"
}

pub fn cases_json(listed: [Text]) -> Text { `{"cases": [` + listed.join(", ") + "]}" }

// The list needn't be a valid precedence.
pub fn precedence_field(precedence: [Rule]) -> Text {
  listed = precedence.map(
    rule => json.object()
      .put("benefit", rule.benefit.name)
      .put("daily_minimum", rule.daily_minimum)
      .finish()
  )
  `"precedence": [` + listed.join(", ") + "]"
}

pub fn rules_json(precedence: [Rule]) -> Text { "\{{precedence_field(precedence)}}" }

pub fn amendment_json(from: Str, new_rules: Str) -> Text {
  with_fields(new_rules, "\"from\": \"{from}\"")
}

pub fn amended(original: Str, listed: [Text]) -> Text {
  with_fields(original, `"amendments": [` + listed.join(", ") + "]")
}

pub fn approval_json(reference: Str, change: Str, may: Str, benefits: [Str]) -> Text {
  json.object()
    .put("reference", reference)
    .put("change", change)
    .put("may", may)
    .put("benefits", benefits)
    .finish()
}

pub fn approvals_json(listed: [Text]) -> Text { `{"approved": [` + listed.join(", ") + "]}" }
