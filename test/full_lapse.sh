#!/bin/sh
# The same notebook, whose mentor never chooses.
exec python3 "$(dirname "$0")/full_notebook.py" --lapse
