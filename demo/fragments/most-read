#!/bin/sh
# This and see-also include each other.
printf 'Most read: <!--#fragment see-also -->'
