#!/bin/sh
# Checks the machine code for dither, with and without mixing.
set -eu
. checks/optimized.sh

check_options 'off triangular' 'safe_level triangular' 'full_level triangular'
