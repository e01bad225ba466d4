# Fair Party Queue

A TCP server for a music queue that a party's guests share.

    stet build
    tmp/main --listen 127.0.0.1:7700
