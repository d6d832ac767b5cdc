#!/bin/sh
# Adding the package to a new project should report nothing unproved. This takes a few minutes.
set -e

package=$(pwd)
folder=$(mktemp -d)
trap 'rm -rf "$folder"' EXIT

cd "$folder"
stet new user tool empty >/dev/null
cd user
status=0
stet add "$package" telescope/gaincorrector >../printed 2>&1 || status=$?
cat ../printed
[ "$status" -eq 0 ] && ! grep -qiE 'unproved|not proved|could panic|may not end' ../printed
