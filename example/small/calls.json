{
  "entry": "checkout",
  "deadline_ms": 2000,
  "services": {
    "checkout": {
      "settings": "checkout.env",
      "steps": [{ "call": "payment", "timeout": "PAYMENT_MS" }]
    },
    "payment": {
      "settings": "payment.env",
      "steps": [{ "call": "bank", "timeout": "BANK_MS", "retries": "BANK_RETRIES" }]
    },
    "bank": {}
  }
}
