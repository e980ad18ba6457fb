{
  "approved": [
    { "reference": "V-1", "change": "dated_offsets", "may": "raise",
      "benefits": ["parental", "unemployment", "work_assessment", "disability"] },
    { "reference": "V-2", "change": "dated_offsets", "may": "lower", "benefits": ["parental"], "up_to": 3000 },
    { "reference": "V-3", "change": "new_precedence", "may": "raise", "benefits": ["work_assessment", "disability"] },
    { "reference": "V-4", "change": "new_precedence", "may": "lower", "benefits": ["unemployment"], "up_to": 5000 },
    { "reference": "V-5", "change": "deduct_once", "may": "raise",
      "benefits": ["unemployment", "work_assessment", "disability"] },
    { "reference": "V-6", "change": "protected_minimums", "may": "raise",
      "benefits": ["unemployment", "work_assessment", "disability"] }
  ]
}
