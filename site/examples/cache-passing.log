{"ts": 1799072405.003, "level": "info", "thread": "MainThread", "msg": "test_price_change starts"}
{"ts": 1799072405.004, "level": "debug", "thread": "MainThread", "msg": "insert", "table": "prices", "cents": 1200}
{"ts": 1799072405.005, "level": "info", "thread": "MainThread", "msg": "threads started"}
{"ts": 1799072405.006, "level": "debug", "thread": "health", "msg": "heartbeat"}
{"ts": 1799072405.008, "level": "info", "thread": "Thread-1", "msg": "a shopper opens the page", "request_id": "req-a41f"}
{"ts": 1799072405.009, "level": "debug", "thread": "Thread-1", "msg": "cache get", "key": "price:sku-7731"}
{"ts": 1799072405.010, "level": "info", "thread": "Thread-2", "msg": "an editor cuts the price", "request_id": "req-09c3"}
{"ts": 1799072405.011, "level": "debug", "thread": "Thread-1", "msg": "a miss, so the database is asked"}
{"ts": 1799072405.015, "level": "debug", "thread": "health", "msg": "check", "table": "staff"}
{"ts": 1799072405.016, "level": "debug", "thread": "Thread-1", "msg": "select", "table": "prices", "cents": 1200}
{"ts": 1799072405.019, "level": "debug", "thread": "Thread-2", "msg": "check", "table": "staff"}
{"ts": 1799072405.021, "level": "debug", "thread": "Thread-1", "msg": "cache set", "key": "price:sku-7731", "cents": 1200}
{"ts": 1799072405.022, "level": "debug", "thread": "Thread-2", "msg": "update", "table": "prices", "cents": 950}
{"ts": 1799072405.023, "level": "debug", "thread": "Thread-1", "msg": "push", "queue": "analytics"}
{"ts": 1799072405.024, "level": "debug", "thread": "health", "msg": "heartbeat"}
{"ts": 1799072405.024, "level": "debug", "thread": "Thread-2", "msg": "cache invalidate", "key": "price:sku-7731"}
{"ts": 1799072405.026, "level": "info", "thread": "Thread-1", "msg": "page sent", "request_id": "req-a41f", "took": "7ms"}
{"ts": 1799072405.027, "level": "debug", "thread": "Thread-2", "msg": "push", "queue": "analytics"}
{"ts": 1799072405.029, "level": "info", "thread": "Thread-2", "msg": "change accepted", "request_id": "req-09c3", "took": "6ms"}
{"ts": 1799072405.032, "level": "debug", "thread": "health", "msg": "heartbeat"}
{"ts": 1799072405.034, "level": "info", "thread": "MainThread", "msg": "threads joined"}
{"ts": 1799072405.037, "level": "debug", "thread": "MainThread", "msg": "cache get", "key": "price:sku-7731"}
{"ts": 1799072405.038, "level": "debug", "thread": "MainThread", "msg": "a miss, so the database is asked"}
{"ts": 1799072405.040, "level": "info", "thread": "MainThread", "msg": "the shop shows the new price", "cents": 950}
