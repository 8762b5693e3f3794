{
  "journals": [
    {
      "titles": ["Pond Life", "Freshwater Ecology"],
      "issns": ["1234-5679", "2434-561X"],
      "issues": [
        {"date": "2023-03", "volume": 1, "issue": 1},
        {"date": "2023-09", "volume": 1, "issue": 2},
        {"date": "2024-03", "volume": 2, "issue": 1},
        {"date": "2024-06", "volume": 2, "issue": 2},
        {"date": "2024-09/2024-12", "volume": 2, "issue": "3-4"},
        {"date": "2025-03", "volume": 1, "issue": 1},
        {"date": "2025-09", "volume": 1, "issue": 2},
        {"date": "2026-03", "volume": 2, "issue": 1},
        {"date": "2026-09", "volume": 2, "issue": 2}
      ]
    },
    {
      "titles": ["Field Notes"],
      "issns": ["1111-1119"],
      "issues": [
        {"date": "2025", "volume": 7},
        {"date": "2026", "volume": 8}
      ]
    },
    {
      "titles": ["Field Notes", "Survey Quarterly"],
      "issns": ["2222-2227"],
      "issues": [
        {"date": "2026-01-15", "volume": 30, "issue": 1},
        {"date": "2026-04-15", "volume": 30, "issue": 2}
      ]
    }
  ],
  "sources": [
    {
      "name": "Publisher Direct",
      "holdings": [
        {
          "journal": "Freshwater Ecology",
          "from": {"date": "2025"},
          "to": {"date": "2030"},
          "url": "https://pd.example/fe"
        }
      ]
    },
    {
      "name": "Scholars Archive",
      "holdings": [
        {
          "journal": "1234-5679",
          "missing": [{"date": "2024", "issue": 2}],
          "embargo": "P5Y",
          "url": "https://sa.example/pl"
        },
        {"journal": "1111-1119", "from": {"volume": 8}, "embargo": "P6M"}
      ]
    },
    {
      "name": "Print Stacks",
      "holdings": [
        {
          "journal": "Pond Life",
          "to": {"date": "2024"},
          "gaps": [{"from": {"date": "2024-03"}, "to": {"date": "2024-06"}}]
        }
      ]
    }
  ],
  "institutions": [
    {"name": "Northfield", "sources": ["Scholars Archive", "Publisher Direct", "Print Stacks"]},
    {"name": "Lakeside", "sources": ["Scholars Archive"]}
  ]
}
