#!/bin/sh
# Has all 1,000 apartments complain, which takes a quarter of an hour. PROGRAM is the built server's full path.
set -e
script=$(cd "$(dirname "$0")/../test" && pwd)/largest.py
folder=$(mktemp -d)
trap 'rm -rf "$folder"' EXIT
cd "$folder"
PORT=${PORT:-8099} TENANTS=1000 "$script"
