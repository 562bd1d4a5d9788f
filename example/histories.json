[
  {
    "id": "S1",
    "customer": "acme",
    "events": [
      {"id": "e1", "kind": "label", "status": "created"},
      {"id": "e2", "kind": "scan", "status": "in_transit", "details": {"depot": "Leeds"}},
      {"id": "e3", "kind": "charge", "details": {"cents": 1250}},
      {"id": "e4", "kind": "scan", "status": "in_transit", "details": {"depot": "York"}},
      {"id": "e5", "kind": "scan", "status": "out_for_delivery"},
      {"id": "e6", "kind": "signature", "status": "delivered"}
    ]
  },
  {
    "id": "S2",
    "customer": "globex",
    "events": [
      {"id": "e1", "kind": "label", "status": "created"},
      {"id": "e2", "kind": "scan", "status": "in_transit", "details": {"depot": "Leeds"}},
      {"id": "e3", "kind": "charge", "details": {"cents": 1250}},
      {"id": "e4", "kind": "scan", "status": "in_transit", "details": {"depot": "York"}},
      {"id": "e5", "kind": "scan", "status": "out_for_delivery"},
      {"id": "e6", "kind": "signature", "status": "delivered"}
    ]
  },
  {
    "id": "S3",
    "customer": "acme",
    "events": [
      {"id": "e1", "kind": "label", "status": "created"},
      {"id": "e2", "kind": "collection", "status": "delivered"}
    ]
  },
  {
    "id": "S4",
    "customer": "acme",
    "events": [
      {"id": "e1", "kind": "label", "status": "created"},
      {"id": "c1", "kind": "charge", "details": {"cents": 500}},
      {"id": "e2", "kind": "scan", "status": "in_transit"},
      {"id": "c2", "kind": "charge", "details": {"cents": 250}},
      {"id": "e3", "kind": "scan", "status": "in_transit"},
      {"id": "c3", "kind": "charge", "details": {"cents": 90}},
      {"id": "e4", "kind": "scan", "status": "out_for_delivery"},
      {"id": "e5", "kind": "signature", "status": "delivered"}
    ]
  }
]
