{
  "cases": [
    {
      "name": "Kari falls ill on 20 March",
      "awards": [
        { "benefit": "unemployment", "from": "2026-03-01", "to": "2026-04-30", "yearly_income": 365000 },
        { "benefit": "sickness", "from": "2026-03-20", "to": "2026-04-05", "yearly_income": 365000, "degree": 60 }
      ]
    },
    {
      "name": "Ola has three benefits at once",
      "awards": [
        { "benefit": "sickness", "from": "2026-06-01", "to": "2026-06-30", "yearly_income": 365000, "degree": 50 },
        { "benefit": "parental", "from": "2026-06-01", "to": "2026-06-30", "yearly_income": 365000, "degree": 50 },
        { "benefit": "disability", "from": "2026-06-01", "to": "2026-06-30", "yearly_income": 365000 }
      ]
    },
    {
      "name": "Ingrid moves from unemployment to work assessment",
      "awards": [
        { "benefit": "unemployment", "from": "2026-04-01", "to": "2026-05-05", "yearly_income": 365000 },
        { "benefit": "work_assessment", "from": "2026-04-26", "to": "2026-05-31", "yearly_income": 365000 }
      ]
    },
    {
      "name": "Nils's sick leave is doubled on 16 June",
      "awards": [
        { "benefit": "sickness", "from": "2026-05-04", "to": "2026-05-15", "yearly_income": 365000 },
        { "benefit": "sickness", "from": "2026-06-01", "to": "2026-06-15", "yearly_income": 365000, "degree": 20 },
        { "benefit": "sickness", "from": "2026-06-16", "to": "2026-06-30", "yearly_income": 365000, "degree": 40 },
        { "benefit": "parental", "from": "2026-06-01", "to": "2026-06-30", "yearly_income": 365000, "degree": 60 }
      ]
    }
  ]
}
