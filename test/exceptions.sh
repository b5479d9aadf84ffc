#!/bin/sh
# Renames and undoes large.py's wiki with 600 exceptions.
exec python3 "$(dirname "$0")/large.py" exceptions
