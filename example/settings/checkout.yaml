port: 8080
retry-pause: 50ms
stock:
  timeout: 2s
  retries: 2
shipping:
  timeout: 5s  # The carrier can be slow.
  retries: 1
payment:
  timeout: 1s
