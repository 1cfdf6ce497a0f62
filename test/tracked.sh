#!/bin/sh
# Compares the whole ranking of tracked checks with a plain search's. It's apart from the other logs
# so that each script takes under a minute.
exec python3 "$(dirname "$0")/ranking.py" --tracked
