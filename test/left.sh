#!/bin/sh
# Compares the whole ranking of what --without leaves with a plain search's.
exec python3 "$(dirname "$0")/ranking.py" --without
