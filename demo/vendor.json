{
  "journals": [
    {
      "titles": ["Pond Life"],
      "issns": ["1234-5679"],
      "issues": [{"date": "2024", "volume": 1}, {"date": "2025", "volume": 2}]
    }
  ],
  "sources": [{"name": "Vendor", "kbart": "v.txt"}],
  "institutions": [{"name": "Northfield", "sources": ["Vendor"]}]
}
