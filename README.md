# Remittance Recipient Book

An HTTP service on Postgres that keeps the recipients of remittances, and decides which instructions follow an edit.
