#!/bin/sh
case $1 in
  storm) printf '<h2>Storm closes bridges</h2> <p><!--#fragment weather London --></p>' ;;
  budget) printf '<h2>Budget passes</h2> <p><!--#fragment within=5s markets --></p>' ;;
  *) exit 1 ;;
esac
