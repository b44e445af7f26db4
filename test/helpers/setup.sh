# The setup of each script that uses the package as an importer would. It moves to a new program
# that has added the package, and removes that program when the script ends.
set -eu

package=$PWD
project=$(mktemp -d)
trap 'rm -rf "$project"' EXIT
cd "$project"

stet new . tool empty > /dev/null
stet add "$package" acme/kinds

# Releases src/main.stet as out/main, with the script's own arguments, such as --fresh.
release_options=$*
release() { stet release $release_options; }
