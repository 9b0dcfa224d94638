{
  "draft": {
    "title": "T",
    "articles": [
      {
        "heading": "Article 1",
        "text": "Members serve two years."
      }
    ],
    "edition": "second"
  },
  "proposals": [
    {
      "id": "A1",
      "title": "Longer terms",
      "request": {
        "substitute": [
          "Article 1",
          "Members serve tree years."
        ]
      },
      "edition": "second"
    }
  ],
  "steps": [
    {
      "opened": {
        "date": "2027-01-08",
        "rules": {
          "members": [
            "A",
            "B",
            "C"
          ],
          "quorum": {
            "people": 2
          },
          "amendments": {
            "share": {
              "comparison": "more_than",
              "numerator": 1,
              "denominator": 2
            },
            "is_of_all_members": false
          },
          "charter": {
            "share": {
              "comparison": "at_least",
              "numerator": 3,
              "denominator": 4
            },
            "is_of_all_members": false
          },
          "abstentions": "ignored"
        },
        "present": [
          true,
          true,
          true
        ]
      }
    },
    {
      "received": [
        "A1"
      ]
    },
    {
      "voted": {
        "id": "A1",
        "votes": [
          "aye",
          "aye",
          "aye"
        ]
      }
    },
    {
      "voted": {
        "id": "Final",
        "votes": [
          "aye",
          "aye",
          "no"
        ]
      }
    },
    "adjourned"
  ]
}