#!/bin/sh
# Runs warehouse.stet in an optimized build. Start it in the project's folder, on a quiet machine.
set -e
mkdir -p tmp
stet build bench/warehouse.stet -o tmp/warehouse
tmp/warehouse
