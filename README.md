# Cattle contact tracing

A TCP server that traces which cattle shared premises, forward or backward in time.

    stet build
    tmp/main --listen 127.0.0.1:7070 --records examples/moves.csv
