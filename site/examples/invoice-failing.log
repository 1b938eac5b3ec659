14:09:47.003 INF [main] InvoiceIsMailed starts
14:09:47.007 DBG [main] Created /tmp/billing-9b03d2
14:09:47.012 INF [main] Order order-5187 is paid
14:09:47.014 DBG [mailer] Loaded /etc/billing/brand.yaml
14:09:47.017 DBG [renderer] Loaded /etc/billing/brand.yaml
14:09:47.019 DBG [mailer] Cache get key=address-88 hit
14:09:47.022 INF [renderer] Laying out the invoice for order-5187
14:09:47.026 INF [renderer] Announced the invoice for order-5187
14:09:47.028 INF [mailer] Composing the mail for order-5187
14:09:47.030 ERR [mailer] Could not read /tmp/billing-9b03d2/invoice.pdf: no such file
14:09:47.035 DBG [renderer] Wrote /tmp/billing-9b03d2/invoice.pdf
14:09:47.038 INF [mailer] Sent the mail for order-5187
14:09:47.040 DBG [mailer] Appended to /tmp/billing-9b03d2/activity.log
14:09:47.041 DBG [renderer] Appended to /tmp/billing-9b03d2/activity.log
14:09:47.044 INF [mailer] Idle
14:09:47.046 INF [renderer] Idle
14:09:47.050 DBG [main] Inbox has mails=1 attachments=0
14:09:47.051 ERR [main] InvoiceIsMailed failed: the mail has no attachment
