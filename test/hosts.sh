#!/bin/sh
# Builds the library, and runs the C++ programs that call it. It runs in the package's folder.
set -eu

stet build --lib c walkways.stet -o dist/c
cc -O2 -fPIC -c dist/c/walkways_rt.c -o dist/c/walkways_rt.o

compile() {
  name=$1
  shift
  c++ -std=c++17 -O2 -Wall -Wextra -Werror -fno-exceptions -Idist/c "hosts/cpp/$name.cpp" \
    dist/c/walkways_rt.o dist/c/libwalkways.a -pthread -o "dist/$name" "$@"
}

compile plugin -shared -fPIC -fvisibility=hidden
compile tests dist/plugin
dist/tests

compile large_levels
dist/large_levels

compile detours
dist/detours

compile chases
dist/chases

compile margins
dist/margins

compile demo
dist/demo dist/routes.svg
