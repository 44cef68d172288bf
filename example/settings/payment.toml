[fraud]
timeout_ms = 400
retries = 1

[bank]
timeout_ms = 1200  # The bank's contract sets this.
