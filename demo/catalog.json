{
  "journals": [
    {
      "titles": ["Pond Life", "Freshwater Ecology"],
      "issns": ["1234-5679", "2434-561X"]
    },
    {
      "titles": ["Field Notes"],
      "issns": ["1111-1119"]
    },
    {
      "titles": ["Field Notes", "Survey Quarterly"],
      "issns": ["2222-2227"]
    }
  ]
}
