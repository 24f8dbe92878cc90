# Is It Just My Apartment

An HTTP service that combines tenants' answers to tell a local fault from a failed shared pipe,
circuit or boiler. Build it with `stet build`, and run `tmp/main`.
