import ../helpers { event, touched }

const usual_names: List<Text> = [
  "Thread-1", "MainThread", "ThreadPoolExecutor-0_0", "pool-1-thread-2", "worker-3", "T2", "main",
  "[Thread-1]", "(MainThread)", "[writer thread 1]", "[exec-4]",
]

const plain_loggers: List<Text> = [
  "shop", "app.db", "shop.orders.v2", "__main__", "my-app.db", "cache", "billing", "till.py:12",
]

// % is the thread, and @ the logger.
const logger_layouts: List<Text> = [
  "- @ - % - INFO -", "- @ - INFO - % -", "- INFO - @ - % -", "INFO @ %", "@ % INFO", "@ INFO %",
  "| INFO | @ | % |", "- @ - 4211 - % - [WARNING]", "@: INFO %:",
]

test "a thread that's found straight after the time is found after any logger too" (
  name: u8,
  logger: u8,
) {
  thread = usual_names[Int(name) % usual_names.size]
  for layout in logger_layouts {
    header =
      layout.replace("%", thread).replace("@", plain_loggers[Int(logger) % plain_loggers.size])
    for message in ["wrote x = 5", "hello", "started Thread-9", "read /d/x.json for worker-9"] {
      (found, usual) = (event("09:15:02 {header} {message}"), event("09:15:02 {thread} {message}"))
      expect (found.text, found.thread, found.values, touched(found.text))
        == (found.text, usual.thread, usual.values, touched(usual.text))
    }
  }
}

test "a thread after a logger wins over any that the message mentions" {
  thread = each("Thread-1", "MainThread", "ThreadPoolExecutor-0_0")
  for layout in logger_layouts {
    for mention in ["thread 5", "thread=w-2", "tid: 7", "Thread-3", "[worker-1]"] {
      found = event("09:15:02 {layout.replace("%", thread).replace("@", "shop")} joined {mention}")
      expect (found.text, found.thread) == (found.text, thread)
    }
  }
}
