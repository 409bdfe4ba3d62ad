#!/bin/sh
# Runs the scripts in test/ with all of their fonts, widths and plans. It takes a few minutes.
set -e
cd "$(dirname "$0")/.."
stet build
for script in test/*.mjs; do
  SITE=site/tmp/site FULL_SWEEP=1 "$script"
done
