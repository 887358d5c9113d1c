# On-call burden report

An HTTP service on Postgres that turns pages and shift swaps into broken nights, lost weekends and
recovery time for each engineer, and names the systems that cost the most sleep.
