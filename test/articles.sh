#!/bin/sh
# Renames and undoes large.py's wiki with --article, and with huge pages full of articles.
exec python3 "$(dirname "$0")/large.py" articles
