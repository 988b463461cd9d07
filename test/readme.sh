#!/bin/sh
# Adds the package to a program with only the grant that README.md names, and checks that README's
# examples compile there. Inside its own folder a package may do more than it can as a dependency.
. test/programs/trials.sh

mkdir "$folder/parking" "$folder/user"
cp -R ./*.stet stripe "$folder/parking"
awk -v to="$folder/user/example" '
  /^```stet$/ { file = to (++count) ".stet"; next }
  /^```$/ { file = "" }
  file { print > file }
' README.md

cd "$folder/user"
head -n 1 ../parking/package.stet > package.stet
stet add ../parking local/parking > added 2>&1 || true
echo '  may use Clock, tasks' >> package.stet
for example in example1.stet example2.stet; do stet check "$example"; done
