#!/bin/sh
# Checks the machine code for mixing.
set -eu
. checks/optimized.sh

check_options 'safe_level off' 'full_level off'
