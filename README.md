# Names Made of Chimes

A naming game, served over TCP. SPEC.md describes it.

    stet build
    tmp/main --listen 127.0.0.1:9000
