# What the scripts in test/ and slow/ share. This has no #! line, so it isn't run as a test.

thread_counts='1 3 8'

# Runs the command that follows on $1 threads.
on_threads() (
  export STET_CORES=$1
  shift
  "$@"
)

# Expects the command that follows to print what the file $1 holds, on any number of threads.
expect_on_any_threads() {
  expected_file=$1
  shift
  for threads in $thread_counts; do on_threads $threads "$@" | cmp - "$expected_file"; done
}

# Prints the list of the report in the file $1, without its heading or what follows the list.
list_of() { sed '1d; /^$/,$d' "$1"; }

# Prints the session, time, kind, tempo and power of each swing in the first $2 sessions of the
# archive $1.
swings_played() {
  for session in $(seq "$2"); do
    "$PROGRAM" swings "$1" --session "$session" > swings
    awk -v session="$session" 'NR > 1 { print session, $1, $2, $3 + 0, $4 + 0 }' swings
  done
}

# Reads each stroke's session, time and kind. Expects them to be exactly the swings in the file $1,
# each within 0.25 s of its contact.
expect_played() {
  paste -d ' ' "$1" - | awk '
    function seconds(time) { split(time, part, ":"); return 60 * part[1] + part[2] }
    NF != 8 || $1 != $6 || $3 != $8 || (seconds($2) - seconds($7)) ^ 2 > 0.25 ^ 2 {
      print "played and found differ:", $0
      exit 1
    }'
}
