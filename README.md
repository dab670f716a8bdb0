# Keeping the Tour Together
A library for a Rust game that trains city guides. It walks a sightseeing group along a route, and works out who falls behind and who hears each story.
