#!/bin/sh
# Checks that a program which uses the package can be released.
set -eu
. checks/release.sh

example 1 | release
