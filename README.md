# The Gallery Plays Back

A TCP server for a club night, where one champion races a whole room.

    stet build
    tmp/main --listen 127.0.0.1:7000
