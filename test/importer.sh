#!/bin/sh
# Checks that a program which uses the package can prove what its release would have to. The release
# itself can take over a minute, so slow/releases.sh makes that.
set -eu
. checks/release.sh

every_option > "$folder/program.stet"
enter_project < "$folder/program.stet"
stet prove
