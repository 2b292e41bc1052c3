# The build recipe for the scripts in test/, which read it in with `.` from the package's folder.
# They run side by side, so each builds into a folder of its own.

# build_library FOLDER
build_library() {
  out=$1
  stet build --lib c walkways.stet -o "$out"
  cc -O2 -fPIC -c "$out/walkways_rt.c" -o "$out/walkways_rt.o"
}

# compile NAME [FLAG...] builds hosts/cpp/NAME.cpp in the library's folder.
compile() {
  name=$1
  shift
  c++ -std=c++17 -O2 -Wall -Wextra -Werror -fno-exceptions -I"$out" "hosts/cpp/$name.cpp" \
    "$out/walkways_rt.o" "$out/libwalkways.a" -pthread -o "$out/$name" "$@"
}

# compile_and_run NAME [ARGUMENT...]
compile_and_run() {
  compile "$1"
  program=$out/$1
  shift
  "$program" "$@"
}
