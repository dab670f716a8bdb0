// Walks a sightseeing group along a route, one second at a time.
