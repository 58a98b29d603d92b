#!/bin/sh
# Runs full_notebook.py's notebook of the longest entries, with a lapse for the mentor's choice.
exec python3 "$(dirname "$0")/full_notebook.py" --lapse
