# Tape and Twist

A TCP server for a path game, in which players tape paper squares edge to edge, with or without a
twist, to send their ants on long tours of both sides.

    stet build
    tmp/main --listen 127.0.0.1:9000

Connect with any line-by-line client, such as `nc 127.0.0.1 9000`, and type `help`.
