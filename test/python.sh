#!/bin/sh
# Runs the Python module's own tests.
set -e
cd "$(dirname "$0")/../python"
python3 -B -m unittest --quiet
