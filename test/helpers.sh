# What the scripts share. It has no #! line, so it isn't run as one of them. A script copies it into
# its own folder if its editors need it too.

same() { [ "$1" = "$2" ] || { echo "expected $2, but got $1"; exit 1; }; }

# Waits up to 30 seconds for the shell command $1 to succeed.
soon() {
  for _ in $(seq 3000); do
    if eval "$1"; then return; fi
    sleep 0.01
  done
  echo "never true: $1"
  return 1
}
