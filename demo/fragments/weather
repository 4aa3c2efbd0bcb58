#!/bin/sh
# Too slow for the header, but it keeps running for the storm story, which has longer.
sleep 0.3
printf '%s: 7°C, gales' "$1"
