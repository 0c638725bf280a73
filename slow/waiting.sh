#!/bin/sh
# Tries every kind of wait in test/waiting.py. Run it on an idle machine, with PROGRAM set to the
# built program's absolute path.
set -eu
script=$(realpath "$(dirname "$0")/../test/waiting.py")
folder=$(mktemp -d)
trap 'rm -rf "$folder"' EXIT
cd "$folder"
"$script" --all
