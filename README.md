# Wireless roaming test rack

A TCP server that plays a rack of programmable attenuators.

    stet build
    tmp/main --listen 127.0.0.1:5025 --rack racks/house.json
