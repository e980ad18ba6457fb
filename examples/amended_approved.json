{
  "approved": [
    { "reference": "V-6", "change": "protected_minimums", "may": "raise", "benefits": ["disability"] },
    { "reference": "V-7", "change": "new_precedence", "may": "raise", "benefits": ["parental"],
      "from_month": "2026-06" },
    { "reference": "V-8", "change": "new_precedence", "may": "lower", "benefits": ["sickness"],
      "from_month": "2026-06", "to_month": "2026-07", "up_to": 16000 }
  ]
}
