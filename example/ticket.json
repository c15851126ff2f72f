{
  "job": "4417",
  "booklets": 1000,
  "sheets": [
    {
      "name": "cover",
      "passes": [{"name": "print"}, {"name": "cut", "cuts_into": 4}, {"name": "fold"}]
    },
    {
      "name": "ruled",
      "per_booklet": 3,
      "passes": [{"name": "front"}, {"name": "back"}, {"name": "cut", "cuts_into": 2}, {"name": "fold"}]
    }
  ]
}
