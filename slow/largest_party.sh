#!/bin/sh
# Fills the queue to its limit of 10,000 songs, which takes minutes. It needs PROGRAM and PORT.
set -e
script="$(dirname "$0")/../test/full_party.py"
"$script" 200
"$script" 200 one-artist
"$(dirname "$0")/../test/slow_phone.py" 200
