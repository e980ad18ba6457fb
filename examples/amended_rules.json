{
  "precedence": [
    { "benefit": "sickness", "daily_minimum": 0 },
    { "benefit": "parental", "daily_minimum": 0 },
    { "benefit": "unemployment", "daily_minimum": 100 },
    { "benefit": "work_assessment", "daily_minimum": 250 },
    { "benefit": "disability", "daily_minimum": 300 }
  ],
  "amendments": [
    {
      "from": "2026-05-01",
      "precedence": [
        { "benefit": "sickness", "daily_minimum": 0 },
        { "benefit": "parental", "daily_minimum": 0 },
        { "benefit": "unemployment", "daily_minimum": 105 },
        { "benefit": "work_assessment", "daily_minimum": 262 },
        { "benefit": "disability", "daily_minimum": 314 }
      ]
    },
    {
      "from": "2026-06-11",
      "protects_running": true,
      "precedence": [
        { "benefit": "parental", "daily_minimum": 0 },
        { "benefit": "sickness", "daily_minimum": 0 },
        { "benefit": "unemployment", "daily_minimum": 105 },
        { "benefit": "work_assessment", "daily_minimum": 262 },
        { "benefit": "disability", "daily_minimum": 100 }
      ]
    }
  ]
}
