14:02:11.004 INF [main] InvoiceIsMailed starts
14:02:11.009 DBG [main] Created /tmp/billing-4c1e7a
14:02:11.013 INF [main] Order order-5120 is paid
14:02:11.016 DBG [renderer] Loaded /etc/billing/brand.yaml
14:02:11.018 DBG [mailer] Loaded /etc/billing/brand.yaml
14:02:11.021 INF [renderer] Laying out the invoice for order-5120
14:02:11.024 DBG [mailer] Cache get key=address-88 hit
14:02:11.027 INF [renderer] Announced the invoice for order-5120
14:02:11.031 DBG [renderer] Wrote /tmp/billing-4c1e7a/invoice.pdf
14:02:11.033 DBG [renderer] Appended to /tmp/billing-4c1e7a/activity.log
14:02:11.036 INF [mailer] Composing the mail for order-5120
14:02:11.039 DBG [mailer] Read /tmp/billing-4c1e7a/invoice.pdf
14:02:11.042 INF [renderer] Idle
14:02:11.047 INF [mailer] Sent the mail for order-5120
14:02:11.049 DBG [mailer] Appended to /tmp/billing-4c1e7a/activity.log
14:02:11.052 INF [mailer] Idle
14:02:11.055 DBG [main] Inbox has mails=1 attachments=1
14:02:11.056 INF [main] InvoiceIsMailed passed
