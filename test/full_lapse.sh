#!/bin/sh
# The same full notebook, whose mentor never chooses.
exec python3 "$(dirname "$0")/full_notebook.py" --lapse
