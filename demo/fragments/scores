#!/bin/sh
# Hangs halfway through.
printf 'Rovers 2, '
sleep 60
printf 'United 1'
