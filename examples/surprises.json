{
  "cases": [
    {
      "name": "Per loses more to the new precedence than was approved",
      "awards": [
        { "benefit": "unemployment", "from": "2026-03-01", "to": "2026-03-31", "yearly_income": 365000 },
        { "benefit": "disability", "from": "2026-03-01", "to": "2026-03-31", "yearly_income": 365000 }
      ]
    },
    {
      "name": "Sofie meets the old module's December exception",
      "awards": [
        { "benefit": "parental", "from": "2026-12-01", "to": "2026-12-31", "yearly_income": 365000 },
        { "benefit": "sickness", "from": "2026-12-07", "to": "2026-12-31", "yearly_income": 365000, "degree": 50 }
      ]
    }
  ]
}
