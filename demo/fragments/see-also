#!/bin/sh
printf 'See also: <!--#fragment most-read -->'
