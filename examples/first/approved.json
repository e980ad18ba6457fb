{
  "approved": [
    { "reference": "V-1", "change": "dated_offsets", "may": "raise", "benefits": ["parental"] }
  ]
}
