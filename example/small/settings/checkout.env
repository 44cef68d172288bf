PAYMENT_MS=1500
