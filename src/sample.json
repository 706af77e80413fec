{
  "first_wave": "2027-Q3",
  "trainer_places": [400, 500, 600, 600, 450, 600, 600, 600, 450, 600, 600, 600],
  "contracts": [
    {"name": "PostRoom mail", "cost_per_quarter": 90000, "earliest_end": "2028-Q2", "term_quarters": 4},
    {"name": "DeskWriter suite", "cost_per_quarter": 140000, "earliest_end": "2027-Q4", "term_quarters": 4},
    {"name": "CaseVault hosting", "cost_per_quarter": 210000, "earliest_end": "2029-Q1", "term_quarters": 2}
  ],
  "converters": [
    {"name": "Mail gateway", "cost_per_quarter": 18000},
    {"name": "Format converter", "cost_per_quarter": 32000},
    {"name": "Case file bridge", "cost_per_quarter": 65000}
  ],
  "applications": [
    {"name": "Mail", "contract": "PostRoom mail", "converter": "Mail gateway"},
    {"name": "Documents", "contract": "DeskWriter suite", "converter": "Format converter"},
    {"name": "Case files", "contract": "CaseVault hosting", "converter": "Case file bridge"}
  ],
  "offices": [
    {"name": "Treasury", "people": {"Mail": 180, "Documents": 180}},
    {"name": "Revenue", "people": {"Mail": 340, "Documents": 300, "Case files": 260}},
    {"name": "Courts", "people": {"Mail": 290, "Documents": 290, "Case files": 290}},
    {"name": "Police", "people": {"Mail": 420, "Documents": 250, "Case files": 380}},
    {"name": "Health", "people": {"Mail": 310, "Documents": 270, "Case files": 150}},
    {"name": "Education", "people": {"Mail": 240, "Documents": 240}},
    {"name": "Transport", "people": {"Mail": 200, "Documents": 160}},
    {"name": "Archives", "people": {"Mail": 40, "Documents": 40, "Case files": 30}}
  ],
  "links": [
    {"offices": ["Treasury", "Revenue"], "applications": ["Mail", "Documents"]},
    {"offices": ["Treasury", "Education"], "applications": ["Documents"]},
    {"offices": ["Treasury", "Transport"], "applications": ["Documents"]},
    {"offices": ["Courts", "Police"], "applications": ["Mail", "Documents", "Case files"]},
    {"offices": ["Courts", "Archives"], "applications": ["Case files"]},
    {"offices": ["Revenue", "Courts"], "applications": ["Case files"]},
    {"offices": ["Health", "Education"], "applications": ["Mail"]},
    {"offices": ["Police", "Transport"], "applications": ["Mail"]}
  ]
}
