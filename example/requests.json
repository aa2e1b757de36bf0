[
  {
    "order": "A100",
    "current": [
      {"sku": "JAM", "quantity": 1, "picked": 0},
      {"sku": "TEA", "quantity": 5, "picked": 3},
      {"sku": "GIFT-BOX", "quantity": 1, "components": [{"sku": "MUG", "quantity": 2, "picked": 2}]}
    ],
    "requested": [
      {"sku": "TEA", "quantity": 4},
      {"sku": "GIFT-BOX", "quantity": 1, "components": [
        {"sku": "MUG", "quantity": 2},
        {"sku": "SPOON", "quantity": 2}
      ]}
    ]
  },
  {
    "order": "A101",
    "current": [{"sku": "TEA", "quantity": 5, "picked": 3}],
    "requested": [{"sku": "TEA", "quantity": 2}]
  },
  {
    "order": "A102",
    "current": [{"sku": "JAM", "quantity": 2, "picked": 2}],
    "requested": [{"sku": "JAM", "quantity": 2}]
  }
]
