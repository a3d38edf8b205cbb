#!/bin/sh
# Checks the answers for the smaller warehouse. slow/warehouse.sh also times the larger one.
set -e
mkdir -p tmp
stet build bench/warehouse.stet -o tmp/small_warehouse
tmp/small_warehouse small
