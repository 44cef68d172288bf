WAREHOUSE_URL=http://warehouse.example
WAREHOUSE_TIMEOUT_MS=50
WAREHOUSE_RETRIES=3
