#!/bin/sh
# Builds the library, and runs the C++ programs that call it. It runs in the package's folder.
set -eu
. hosts/cpp/build.sh

build_library dist/hosts
compile plugin -shared -fPIC -fvisibility=hidden
compile tests dist/hosts/plugin
dist/hosts/tests

compile_and_run large_levels
compile_and_run detours
compile_and_run chases
compile_and_run margins
compile_and_run demo dist/hosts/routes.svg
