{
  "draft": {
    "title": "Ours",
    "articles": [
      {
        "heading": "Article 1",
        "text": "The council shall: 1. keep the accounts; 2. publish releases. # Part II"
      },
      {
        "heading": "Article 2",
        "text": "Members may: (a) vote—in person—on “any” matter; (b) stand for two years. ## Article 3\n\n- Dues are ten coins."
      },
      {
        "heading": "Article 4",
        "text": "The founder has a veto."
      }
    ]
  },
  "proposals": [
    {
      "id": "A1",
      "title": "One duty",
      "request": {
        "reword": [
          "Article 1",
          {
            "after": "",
            "strike": "accounts; 2. publish",
            "before": "",
            "insert": "accounts and publish"
          }
        ]
      }
    },
    {
      "id": "A2",
      "title": "Other ways to vote",
      "mover": "B",
      "request": {
        "reword": [
          "Article 2",
          {
            "after": "matter",
            "strike": "",
            "before": "",
            "insert": "by post"
          }
        ]
      }
    },
    {
      "id": "A3",
      "title": "A note",
      "request": {
        "append_paragraph": [
          "A2",
          "Note"
        ]
      }
    },
    {
      "id": "A4",
      "title": "No note",
      "request": {
        "reword": [
          "A3",
          {
            "after": "",
            "strike": "Note",
            "before": "",
            "insert": ""
          }
        ]
      }
    },
    {
      "id": "A5",
      "title": "Shorter terms",
      "request": {
        "reword": [
          "Article 2",
          {
            "after": "",
            "strike": "matter; (b) stand",
            "before": "",
            "insert": ""
          }
        ]
      }
    },
    {
      "id": "A6",
      "title": "Fines",
      "request": {
        "append_paragraph": [
          "Article 2",
          "## Article 9: Fines * are one coin"
        ]
      }
    },
    {
      "id": "A7",
      "title": "Higher dues",
      "request": {
        "reword": [
          "Article 2",
          {
            "after": "",
            "strike": "",
            "before": "coins",
            "insert": "gold"
          }
        ]
      }
    },
    {
      "id": "A8",
      "title": "No veto",
      "request": {
        "remove": "Article 4"
      }
    },
    {
      "id": "A9",
      "title": "A weaker veto",
      "request": {
        "substitute": [
          "Article 4",
          "The founder may object."
        ]
      }
    },
    {
      "id": "A10",
      "title": "Dissolution",
      "request": {
        "add": {
          "heading": "Article 5: Dissolution",
          "text": "Our assets go: 1. to our creditors; 2. to charity."
        }
      }
    }
  ],
  "steps": [
    {
      "opened": {
        "date": "2027-01-07",
        "rules": {
          "members": [
            "A",
            "B",
            "C"
          ],
          "quorum": {
            "people": 2
          },
          "amendments": {
            "share": {
              "comparison": "more_than",
              "numerator": 1,
              "denominator": 2
            },
            "is_of_all_members": false
          },
          "charter": {
            "share": {
              "comparison": "at_least",
              "numerator": 2,
              "denominator": 3
            },
            "is_of_all_members": false
          },
          "abstentions": "ignored"
        },
        "present": [
          true,
          true,
          true
        ]
      }
    },
    {
      "received": [
        "A1",
        "A5",
        "A4",
        "A3",
        "A2",
        "A7",
        "A6",
        "A8",
        "A9",
        "A10"
      ]
    },
    {
      "voted": {
        "id": "A1",
        "votes": [
          "aye",
          "aye",
          "aye"
        ]
      }
    },
    {
      "postponed": "A5"
    },
    {
      "voted": {
        "id": "A4",
        "votes": [
          "aye",
          "aye",
          "aye"
        ]
      }
    },
    {
      "voted": {
        "id": "A3",
        "votes": [
          "aye",
          "aye",
          "aye"
        ]
      }
    },
    {
      "voted": {
        "id": "A2",
        "votes": [
          "aye",
          "aye",
          "aye"
        ]
      }
    },
    {
      "withdrawn": "A7"
    },
    {
      "voted": {
        "id": "A6",
        "votes": [
          "aye",
          "absent",
          "absent"
        ]
      }
    },
    {
      "attendance": [
        true,
        true,
        true
      ]
    },
    "adjourned",
    {
      "opened": {
        "date": "2027-01-07",
        "rules": {
          "members": [
            "A",
            "B",
            "C"
          ],
          "quorum": {
            "people": 2
          },
          "amendments": {
            "share": {
              "comparison": "more_than",
              "numerator": 1,
              "denominator": 2
            },
            "is_of_all_members": false
          },
          "charter": {
            "share": {
              "comparison": "at_least",
              "numerator": 2,
              "denominator": 3
            },
            "is_of_all_members": false
          },
          "abstentions": "ignored"
        },
        "present": [
          true,
          true,
          true
        ]
      }
    },
    {
      "voted": {
        "id": "A6",
        "votes": [
          "aye",
          "aye",
          "aye"
        ]
      }
    },
    {
      "voted": {
        "id": "A8",
        "votes": [
          "aye",
          "aye",
          "aye"
        ]
      }
    },
    {
      "voted": {
        "id": "A10",
        "votes": [
          "aye",
          "aye",
          "aye"
        ]
      }
    },
    {
      "voted": {
        "id": "Final",
        "votes": [
          "aye",
          "aye",
          "aye"
        ]
      }
    }
  ]
}