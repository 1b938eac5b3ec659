import ../helpers { touched }

const loggers: List<Text> = [
  "Shop", "app.db", "com.acme.json", "shop.conf", "audit.log", "__main__:worker:12", "Cache", "DB",
  "shop::db", "/src/shop.php:12", "src/shop.hpp:12",
]

// In a layout, % stands for the logger. The message follows.
const layouts: List<Text> = [
  "09:15:02.114 [main] INFO % - ",
  "2027-01-08 09:15:02.114  INFO 4211 --- [main] % : ",
  "2027-01-08 09:15:02,114 [main] % - DEBUG - ",
  "2027-01-08 09:15:02.114 | INFO | Thread-1 | % - ",
  "thread=main logger=% ",
]

test "a line touches what its message does, whichever logger it comes from" {
  layout = layouts[each(0..layouts.size)]
  for logger in loggers {
    for message in ["wrote x", "insert ann", "state.json was read", "table=t", "hello"] {
      line = layout.replace("%", logger) + message
      expect (line, touched(line)) == (line, touched("[main] {message}"))
    }
  }
}
