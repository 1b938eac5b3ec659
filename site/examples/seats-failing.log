16:42:37.003 [main] INFO  BoxOfficeTest - threeBuyersTwoSeats begins, pid=9934
16:42:37.006 [main] DEBUG BoxOfficeTest - created /tmp/junit-c07e12
16:42:37.007 [main] DEBUG Stock - write seats:show-42 left=2
16:42:37.010 [main] INFO  BoxOfficeTest - three buyers are let in at once
16:42:37.013 [pool-2-thread-1] INFO  Checkout - Ben starts checkout as order-2316
16:42:37.017 [pool-2-thread-3] INFO  Checkout - Ada starts checkout as order-2317
16:42:37.019 [mailer] DEBUG Mailer - connected as smtp-04da
16:42:37.023 [pool-2-thread-1] DEBUG Prices - read /etc/boxoffice/prices.yaml
16:42:37.026 [pool-2-thread-1] DEBUG Metrics - increment metrics.checkouts to 1
16:42:37.029 [pool-2-thread-3] DEBUG Prices - read /etc/boxoffice/prices.yaml
16:42:37.031 [pool-2-thread-3] DEBUG Metrics - increment metrics.checkouts to 2
16:42:37.032 [pool-2-thread-3] DEBUG Stock - read seats:show-42 left=2
16:42:37.035 [pool-2-thread-2] INFO  Checkout - Cleo starts checkout as order-2318
16:42:37.039 [pool-2-thread-3] INFO  Payments - charged Ada for order-2317 in 25ms
16:42:37.043 [pool-2-thread-2] DEBUG Prices - read /etc/boxoffice/prices.yaml
16:42:37.046 [pool-2-thread-3] DEBUG Stock - write seats:show-42 left=1
16:42:37.049 [pool-2-thread-2] DEBUG Metrics - increment metrics.checkouts to 3
16:42:37.050 [pool-2-thread-1] DEBUG Stock - read seats:show-42 left=1
16:42:37.052 [pool-2-thread-3] INFO  Tickets - wrote /tmp/junit-c07e12/order-2317.pdf
16:42:37.053 [pool-2-thread-2] DEBUG Stock - read seats:show-42 left=1
16:42:37.057 [pool-2-thread-1] INFO  Payments - charged Ben for order-2316 in 13ms
16:42:37.058 [mailer] DEBUG Mailer - read /tmp/junit-c07e12/order-2317.pdf
16:42:37.060 [pool-2-thread-2] INFO  Payments - charged Cleo for order-2318 in 43ms
16:42:37.062 [pool-2-thread-1] DEBUG Stock - write seats:show-42 left=0
16:42:37.064 [pool-2-thread-3] DEBUG Audit - acquired lock audit
16:42:37.067 [pool-2-thread-2] DEBUG Stock - write seats:show-42 left=0
16:42:37.071 [pool-2-thread-3] INFO  Audit - append order-2317 to /tmp/junit-c07e12/audit.log
16:42:37.071 [pool-2-thread-1] INFO  Tickets - wrote /tmp/junit-c07e12/order-2316.pdf
16:42:37.072 [mailer] INFO  Mailer - sent a ticket to Ada in 7ms
16:42:37.074 [pool-2-thread-3] DEBUG Audit - released lock audit
16:42:37.075 [pool-2-thread-1] DEBUG Audit - acquired lock audit
16:42:37.079 [pool-2-thread-2] INFO  Tickets - wrote /tmp/junit-c07e12/order-2318.pdf
16:42:37.081 [pool-2-thread-1] INFO  Audit - append order-2316 to /tmp/junit-c07e12/audit.log
16:42:37.084 [mailer] DEBUG Mailer - read /tmp/junit-c07e12/order-2316.pdf
16:42:37.087 [pool-2-thread-1] DEBUG Audit - released lock audit
16:42:37.089 [mailer] INFO  Mailer - sent a ticket to Ben in 9ms
16:42:37.093 [pool-2-thread-2] DEBUG Audit - acquired lock audit
16:42:37.094 [mailer] DEBUG Mailer - read /tmp/junit-c07e12/order-2318.pdf
16:42:37.095 [pool-2-thread-2] INFO  Audit - append order-2318 to /tmp/junit-c07e12/audit.log
16:42:37.097 [mailer] INFO  Mailer - sent a ticket to Cleo in 38ms
16:42:37.097 [pool-2-thread-2] DEBUG Audit - released lock audit
16:42:37.098 [main] INFO  BoxOfficeTest - all buyers finished after 48ms
16:42:37.101 [main] ERROR BoxOfficeTest - oversold seats:show-42
	java.lang.AssertionError: expected 2 tickets but found 3
	at BoxOfficeTest.threeBuyersTwoSeats(BoxOfficeTest.java:58)
