#!/bin/sh
# A stand-in for the outside review. It's slow to refuse anything royal, and quick to approve the rest.
read -r name
case $name in
  *Royal*) sleep 2; echo "refused: needs the ruler's consent" ;;
  *) sleep 1; echo approved ;;
esac
