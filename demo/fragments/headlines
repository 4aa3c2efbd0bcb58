#!/bin/sh
echo '<!--#fragment story storm -->'
sleep 0.1
printf '<!--#fragment story budget -->'
