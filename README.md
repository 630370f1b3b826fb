# Shares of a Reservoir

An HTTP service, on Postgres, that tracks whose water is in a shared reservoir and times releases to
reach farms after canal delays and losses.
