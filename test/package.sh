#!/bin/sh
# Adds the library to a new project, as a user would, and runs example/library.stet there. It runs in
# an empty folder.
set -eu

library=$(cd "$(dirname "$0")/.." && pwd)
stet new planner tool empty
cd planner
stet add "$library" city/one_fare
sed 's|^import /one_fare|import city/one_fare|' "$library/example/library.stet" > src/main.stet
stet run src/main.stet > printed
printf 'Bus 3.20\nMetro 6.80\n' | diff - printed
