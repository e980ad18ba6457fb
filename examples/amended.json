{
  "cases": [
    {
      "name": "Ingrid keeps her minimum until her disability has a break",
      "awards": [
        { "benefit": "sickness", "from": "2026-04-21", "to": "2026-06-30", "yearly_income": 365000 },
        { "benefit": "disability", "from": "2026-04-21", "to": "2026-06-20", "yearly_income": 365000 },
        { "benefit": "disability", "from": "2026-06-22", "to": "2026-06-30", "yearly_income": 365000 }
      ]
    },
    {
      "name": "Kari's parental benefit comes first from 11 June",
      "awards": [
        { "benefit": "sickness", "from": "2026-06-01", "to": "2026-07-10", "yearly_income": 365000 },
        { "benefit": "parental", "from": "2026-06-01", "to": "2026-07-10", "yearly_income": 365000 }
      ]
    }
  ]
}
