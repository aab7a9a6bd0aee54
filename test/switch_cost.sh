#!/bin/sh
# Fails if a switch pays for shared scopes, saved frames or other missions.
set -e

stet build bench/main.stet -o tmp/bench
tmp/bench
