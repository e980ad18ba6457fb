{
  "precedence": [
    { "benefit": "sickness", "daily_minimum": 0 },
    { "benefit": "parental", "daily_minimum": 0 },
    { "benefit": "unemployment", "daily_minimum": 100 },
    { "benefit": "work_assessment", "daily_minimum": 250 },
    { "benefit": "disability", "daily_minimum": 300 }
  ]
}
