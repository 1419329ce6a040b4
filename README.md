# The Museum Time Loop

A turn-based heist for the terminal, in which you rob a museum alongside your earlier selves.

    stet build
    tmp/main
