{
  "cases": [
    {
      "name": "Kari",
      "awards": [
        { "benefit": "parental", "from": "2026-03-01", "to": "2026-03-31", "yearly_income": 365000 },
        { "benefit": "sickness", "from": "2026-03-22", "to": "2026-03-31", "yearly_income": 365000, "degree": 50 }
      ]
    }
  ]
}
