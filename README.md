# Escape room prop controller

A TCP server that plays the props of an escape room, so that volunteers can try it before it's built.

    HOST_TOKENS=gm:choose-a-long-random-token stet run -- --room rooms/lighthouse.json --listen 127.0.0.1:7300
