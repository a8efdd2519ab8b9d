# What the scripts share. They start in the package's folder, and use the package as README.md tells
# a firmware author to: from a project of its own, which gets none of the proofs in proofs/found/.

package=$PWD
project=$(mktemp -d)
trap 'rm -rf "$project"' EXIT

# Prints README.md's first whole program that has this text.
readme_program() {
  awk -v text="$1" '
    /^```stet/ { block = ""; next }
    /^```/ && index(block, "fn main") && index(block, text) { printf "%s", block; found = 1; exit }
    { block = block $0 "\n" }
    END { exit !found }
  ' "$package/README.md"
}

# Prints README.md's block of output.
readme_output() {
  sed -n '/^```text$/,/^```$/p' "$package/README.md" | sed '/^```/d'
}

# Makes a new project of the program on standard input, and releases it. A plain proof comes first.
# It gives up sooner than a release does, so it fails before a proof is so long that users lose it.
release_program() (
  cd "$project"
  stet new . tool >/dev/null
  rm -r src/* test
  stet add "$package" firmware/march
  cat >src/main.stet
  stet prove --time-limit none
  stet release
)

# Runs the released program, which has to print what's on standard input.
expect_output() {
  "$project/out/main" >"$project/printed" </dev/null
  diff -u - "$project/printed"
}
