#!/bin/sh
# Its tag allows 5 s, but the headlines have less than that left.
sleep 2
printf 'Shares rose 2%%.'
