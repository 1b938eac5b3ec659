09:15:02.003 [main] INFO  BoxOfficeTest - threeBuyersTwoSeats begins, pid=41207
09:15:02.005 [main] DEBUG BoxOfficeTest - created /tmp/junit-5f3a9c
09:15:02.009 [main] DEBUG Stock - write seats:show-42 left=2
09:15:02.011 [mailer] DEBUG Mailer - connected as smtp-7be1
09:15:02.012 [main] INFO  BoxOfficeTest - three buyers are let in at once
09:15:02.013 [pool-1-thread-1] INFO  Checkout - Ada starts checkout as order-8841
09:15:02.014 [pool-1-thread-1] DEBUG Prices - read /etc/boxoffice/prices.yaml
09:15:02.015 [pool-1-thread-2] INFO  Checkout - Ben starts checkout as order-8842
09:15:02.017 [pool-1-thread-1] DEBUG Metrics - increment metrics.checkouts to 1
09:15:02.018 [pool-1-thread-2] DEBUG Prices - read /etc/boxoffice/prices.yaml
09:15:02.019 [pool-1-thread-1] DEBUG Stock - read seats:show-42 left=2
09:15:02.021 [pool-1-thread-3] INFO  Checkout - Cleo starts checkout as order-8843
09:15:02.024 [pool-1-thread-1] INFO  Payments - charged Ada for order-8841 in 28ms
09:15:02.025 [pool-1-thread-2] DEBUG Metrics - increment metrics.checkouts to 2
09:15:02.026 [pool-1-thread-1] DEBUG Stock - write seats:show-42 left=1
09:15:02.027 [pool-1-thread-3] DEBUG Prices - read /etc/boxoffice/prices.yaml
09:15:02.027 [pool-1-thread-1] INFO  Tickets - wrote /tmp/junit-5f3a9c/order-8841.pdf
09:15:02.029 [pool-1-thread-2] DEBUG Stock - read seats:show-42 left=1
09:15:02.032 [mailer] DEBUG Mailer - read /tmp/junit-5f3a9c/order-8841.pdf
09:15:02.036 [pool-1-thread-1] DEBUG Audit - acquired lock audit
09:15:02.038 [pool-1-thread-2] INFO  Payments - charged Ben for order-8842 in 29ms
09:15:02.042 [pool-1-thread-3] DEBUG Metrics - increment metrics.checkouts to 3
09:15:02.045 [pool-1-thread-1] INFO  Audit - append order-8841 to /tmp/junit-5f3a9c/audit.log
09:15:02.047 [pool-1-thread-2] DEBUG Stock - write seats:show-42 left=0
09:15:02.048 [pool-1-thread-1] DEBUG Audit - released lock audit
09:15:02.048 [mailer] INFO  Mailer - sent a ticket to Ada in 7ms
09:15:02.050 [pool-1-thread-3] DEBUG Stock - read seats:show-42 left=0
09:15:02.052 [pool-1-thread-2] INFO  Tickets - wrote /tmp/junit-5f3a9c/order-8842.pdf
09:15:02.055 [pool-1-thread-3] INFO  Checkout - sold out, Cleo joins the waiting list
09:15:02.056 [mailer] DEBUG Mailer - read /tmp/junit-5f3a9c/order-8842.pdf
09:15:02.056 [pool-1-thread-3] DEBUG Audit - acquired lock audit
09:15:02.060 [pool-1-thread-3] INFO  Audit - append order-8843 to /tmp/junit-5f3a9c/audit.log
09:15:02.063 [mailer] INFO  Mailer - sent a ticket to Ben in 2ms
09:15:02.066 [pool-1-thread-3] DEBUG Audit - released lock audit
09:15:02.070 [pool-1-thread-2] DEBUG Audit - acquired lock audit
09:15:02.071 [pool-1-thread-2] INFO  Audit - append order-8842 to /tmp/junit-5f3a9c/audit.log
09:15:02.072 [pool-1-thread-2] DEBUG Audit - released lock audit
09:15:02.073 [main] INFO  BoxOfficeTest - all buyers finished after 16ms
09:15:02.074 [main] INFO  BoxOfficeTest - 2 tickets for 2 seats
09:15:02.075 [main] INFO  BoxOfficeTest - threeBuyersTwoSeats passed
