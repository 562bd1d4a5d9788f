[
  {
    "name": "acme",
    "url": "http://127.0.0.1:8750/acme",
    "rules": {
      "first": ["created"],
      "changes": {
        "created": ["in_transit"],
        "in_transit": ["in_transit", "out_for_delivery"],
        "out_for_delivery": ["delivered"]
      },
      "essential": ["charge"]
    }
  },
  {
    "name": "globex",
    "url": "http://127.0.0.1:8750/globex",
    "rules": {
      "first": ["created"],
      "changes": {"created": ["in_transit", "delivered"], "in_transit": ["delivered"]},
      "essential": ["charge"]
    }
  }
]
