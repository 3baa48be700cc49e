#!/bin/sh
# Checks the machine code for sound that's neither mixed nor dithered.
set -eu
. checks/optimized.sh

check_options 'off off'
check words ''
