BANK_MS=5000
BANK_RETRIES=2
