#!/bin/sh
# Closes a period that has its full quota of tickets. Usage: slow/full_period.sh PROGRAM PORT
set -e
PROGRAM=$(realpath "$1")
PORT=$2
export PROGRAM PORT
script=$(realpath "$(dirname "$0")/../test/period.py")
folder=$(mktemp -d)
trap 'rm -r "$folder"' EXIT
cd "$folder"
"$script" 1000000
