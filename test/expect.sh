# The checks that the scripts share. They read this file with `.`, and it isn't run by itself.

# Checks that a file has some text, and shows how the file begins if it doesn't.
expect_text() {
  grep -qF -- "$2" "$1" || { echo "expected '$2' in $1, but got: $(head -c 4000 "$1")"; exit 1; }
}
