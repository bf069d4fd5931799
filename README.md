# Sand in the Spring

A sorting puzzle for the terminal. Pulses of water lift mixed grains, and the heavy ones drop first.

    stet run
