# Provisions Chasing the Ship

An HTTP service on Postgres that assigns cruise ships' orders to port calls.
