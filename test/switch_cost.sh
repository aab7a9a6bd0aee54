#!/bin/sh
# Fails if a switch gets slower under a million shared scopes and saved frames.
set -e

stet build bench/main.stet -o tmp/bench
tmp/bench
