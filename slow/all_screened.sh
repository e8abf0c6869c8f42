#!/bin/sh
# The largest site, with every barrier in the way of every line. It takes about three minutes.
# Run it with the built program's absolute path, and optionally a free port.
set -e
script="$(cd "$(dirname "$0")/../test" && pwd)/largest.py"
folder="$(mktemp -d)"
trap 'rm -rf "$folder"' EXIT
cd "$folder"
port="${2:-8099}"
PROGRAM="$1" PORT="$port" URL="http://127.0.0.1:$port" IN_THE_WAY=100 "$script"
