# Each script begins by sourcing this. It moves to a temporary folder that holds a new program,
# which has added the package and still needs its src/main.stet.
# This file has no #! line, so that it isn't run as a test.
set -e

package=$PWD
work=$(mktemp -d)
trap 'rm -rf "$work"' EXIT
cd "$work"
mkdir src
head -n 1 "$package/package.stet" > package.stet
stet add "$package" bench/register_frames > added.log 2>&1
