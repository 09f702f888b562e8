# The shell scripts here source this. It leaves them in a new program that has added the package,
# in a folder that's removed when they end.

package=$PWD
work=$(mktemp -d)
trap 'rm -rf "$work"' EXIT
cd "$work"
stet new . tool empty > /dev/null
stet add "$package" local/residency > /dev/null

# Copies the file store into the program, and lets it keep a record in volume.record.
add_file_store() {
  sed 's|import residency/|import local/residency/|' "$package/demo/file_store.stet" \
    > src/file_store.stet
  sed -i.bak '/may run nothing/a\
  may edit volume.record' package.stet
}
