{
  "entry": "checkout",
  "deadline_ms": 3000,
  "services": {
    "checkout": {
      "settings": "checkout.yaml",
      "own_ms": 40,
      "steps": [
        { "parallel": [
          { "call": "stock", "timeout": "stock.timeout", "retries": "stock.retries", "pause": "retry-pause", "backoff": 2 },
          { "call": "shipping", "timeout": "shipping.timeout", "retries": "shipping.retries", "pause": "retry-pause" }
        ] },
        { "call": "payment", "timeout": "payment.timeout" }
      ]
    },
    "stock": {
      "settings": "stock.env",
      "own_ms": 10,
      "steps": [{ "call": "warehouse", "timeout": "WAREHOUSE_TIMEOUT_MS", "retries": "WAREHOUSE_RETRIES" }]
    },
    "shipping": {
      "settings": "shipping.json",
      "own_ms": 15,
      "in_seconds": ["carrier.timeoutSeconds"],
      "steps": [{ "call": "carrier", "timeout": "carrier.timeoutSeconds", "attempts": "carrier.maxAttempts" }]
    },
    "payment": {
      "settings": "payment.toml",
      "own_ms": 25,
      "pinned": ["bank.timeout_ms"],
      "steps": [
        { "call": "fraud", "timeout": "fraud.timeout_ms", "retries": "fraud.retries" },
        { "call": "bank", "timeout": "bank.timeout_ms" }
      ]
    },
    // Services that call nothing.
    "warehouse": {},
    "carrier": {},
    "fraud": {},
    "bank": {}
  }
}
