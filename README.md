# Job Listings in Small Updates

An HTTP service that publishes job listings to phones with little data. SPEC.md describes it.
