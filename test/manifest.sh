#!/usr/bin/env bash
# Gives the built demo 10,000 plain paths as entries, on a real folder of 100,000 files.
set -euo pipefail

work=$(mktemp -d)
trap 'rm -rf "$work"' EXIT
stet build demo/main.stet -o "$work/demo"

mkdir "$work/tree"
cd "$work/tree"
mkdir -p src/components/group{0..999}
for group in src/components/*; do touch "$group"/icon_{0..99}.png; done

listed=(src/components/group{0..999}/icon_{1..10}.png)
printf '%s\n' "${listed[@]}" | LC_ALL=C sort > ../listed
printf '%s\n' src/components/group{0..999}/icon_{0,{11..99}}.png | LC_ALL=C sort > ../others

# The first argument names the list that the demo has to print, within ten seconds.
check() {
  timeout 10 ../demo . "${@:2}" > ../printed || { echo "no list of the $1 files: exit code $?"; exit 1; }
  cmp ../printed "../$1"
}

check listed "${listed[@]}"
check listed --ignore-case "${listed[@]}"
check others '**' "${listed[@]/#/!}"
check others --ignore-case '**' "${listed[@]/#/!}"
