{
  "carrier": { "url": "https://carrier.example", "timeoutSeconds": 10, "maxAttempts": 3 }
}
