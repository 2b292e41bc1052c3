#!/bin/sh
# Times the levels that could freeze a game: towns and specks. It runs in the package's folder.
set -eu
. hosts/cpp/build.sh

build_library dist/freezes
compile_and_run towns
compile_and_run specks
