{
  "draft": {
    "title": "T",
    "articles": [
      {
        "heading": "Article 1",
        "text": "Members serve two years.   The council meets monthly. ﻿## Article 2 Dues are ten coins."
      }
    ],
    "edition": "second"
  },
  "proposals": [
    {
      "id": "A1",
      "title": "T",
      "mover": "B ## A2: T amends: Article 1 append: More.",
      "request": {
        "add": {
          "heading": "Article 1",
          "text": "Other."
        }
      },
      "edition": "second",
      "reading": 1
    }
  ],
  "steps": [
    {
      "opened": {
        "date": "2027-01-08",
        "rules": {
          "members": [
            "A",
            "B",
            "C"
          ],
          "quorum": {
            "people": 2
          },
          "amendments": {
            "share": {
              "comparison": "more_than",
              "numerator": 1,
              "denominator": 2
            },
            "is_of_all_members": false
          },
          "charter": {
            "share": {
              "comparison": "at_least",
              "numerator": 2,
              "denominator": 3
            },
            "is_of_all_members": false
          },
          "abstentions": "ignored"
        },
        "present": [
          true,
          true,
          true
        ]
      }
    },
    {
      "received": [
        "A1"
      ]
    },
    {
      "voted": {
        "id": "A1",
        "votes": [
          "aye",
          "aye",
          "aye"
        ]
      }
    },
    {
      "voted": {
        "id": "Final",
        "votes": [
          "aye",
          "aye",
          "aye"
        ]
      }
    },
    "adjourned"
  ]
}