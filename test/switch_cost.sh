#!/bin/sh
# Fails if a switch, a shift or a report pays for shared scopes, saved calls or other runs.
set -e

stet build bench/main.stet -o tmp/bench
tmp/bench
