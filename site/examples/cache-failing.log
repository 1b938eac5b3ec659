{"ts": 1799085704.003, "level": "info", "thread": "MainThread", "msg": "test_price_change starts"}
{"ts": 1799085704.003, "level": "debug", "thread": "MainThread", "msg": "insert", "table": "prices", "cents": 1200}
{"ts": 1799085704.005, "level": "info", "thread": "MainThread", "msg": "threads started"}
{"ts": 1799085704.007, "level": "info", "thread": "Thread-6", "msg": "a shopper opens the page", "request_id": "req-77d0"}
{"ts": 1799085704.010, "level": "debug", "thread": "health", "msg": "heartbeat"}
{"ts": 1799085704.013, "level": "info", "thread": "Thread-5", "msg": "an editor cuts the price", "request_id": "req-e5b8"}
{"ts": 1799085704.016, "level": "debug", "thread": "Thread-6", "msg": "cache get", "key": "price:sku-2058"}
{"ts": 1799085704.018, "level": "debug", "thread": "Thread-6", "msg": "a miss, so the database is asked"}
{"ts": 1799085704.019, "level": "debug", "thread": "Thread-5", "msg": "check", "table": "staff"}
{"ts": 1799085704.021, "level": "debug", "thread": "Thread-6", "msg": "select", "table": "prices", "cents": 1200}
{"ts": 1799085704.023, "level": "debug", "thread": "health", "msg": "check", "table": "staff"}
{"ts": 1799085704.025, "level": "debug", "thread": "Thread-5", "msg": "update", "table": "prices", "cents": 950}
{"ts": 1799085704.029, "level": "debug", "thread": "Thread-5", "msg": "cache invalidate", "key": "price:sku-2058"}
{"ts": 1799085704.032, "level": "debug", "thread": "health", "msg": "heartbeat"}
{"ts": 1799085704.034, "level": "debug", "thread": "Thread-5", "msg": "push", "queue": "analytics"}
{"ts": 1799085704.036, "level": "debug", "thread": "Thread-6", "msg": "cache set", "key": "price:sku-2058", "cents": 1200}
{"ts": 1799085704.038, "level": "info", "thread": "Thread-5", "msg": "change accepted", "request_id": "req-e5b8", "took": "26ms"}
{"ts": 1799085704.039, "level": "debug", "thread": "Thread-6", "msg": "push", "queue": "analytics"}
{"ts": 1799085704.042, "level": "info", "thread": "Thread-6", "msg": "page sent", "request_id": "req-77d0", "took": "41ms"}
{"ts": 1799085704.044, "level": "debug", "thread": "health", "msg": "heartbeat"}
{"ts": 1799085704.044, "level": "info", "thread": "MainThread", "msg": "threads joined"}
{"ts": 1799085704.048, "level": "debug", "thread": "MainThread", "msg": "cache get", "key": "price:sku-2058"}
{"ts": 1799085704.051, "level": "error", "thread": "MainThread", "msg": "the shop shows a stale price", "key": "price:sku-2058", "cents": 1200}
