#!/bin/sh
# Saves the picture and the CSV under every pair of a few names, some of which lead to one file. A
# run has to leave each file holding what was asked for, or else refuse and replace nothing.
set -eu
. "$(dirname "$0")/helpers.sh"

sed 's/"step": 100/"step": 5000/; s/"step": 0.1/"step": 2/' \
  "$(dirname "$0")/../examples/aluminum.json" > original.json
"$PROGRAM" original.json --svg right.svg --csv right.csv > /dev/null

# Each name, and the file that it leads to.
names='a:a ./a:a sub/../a:a link_to_a:a here/a:a b:b sub/a:sub/a job:job link_to_job:job'

# Makes a new folder to run in. With `old`, the outputs are there from an earlier run.
set_up() {
  rm -rf work
  mkdir -p work/sub
  cp original.json work/job
  ln -s a work/link_to_a
  ln -s job work/link_to_job
  ln -s . work/here
  if [ "$1" = old ]; then for file in a b sub/a; do echo old > "work/$file"; done; fi
}

contents() { (cd work && cksum a b sub/a job 2> /dev/null) || true; }

# Saves the picture and the CSV under these two names.
save_as() { (cd work && "$PROGRAM" job --svg "$1" --csv "$2"); }

for outputs in new old; do
  for svg in $names; do
    for csv in $names; do
      set_up $outputs
      svg_file=${svg#*:} csv_file=${csv#*:}
      if [ "$svg_file" = "$csv_file" ] || [ "$svg_file" = job ] || [ "$csv_file" = job ]; then
        before=$(contents)
        expect_exit 2 save_as "${svg%:*}" "${csv%:*}"

        # A link that led nowhere only shows its clash once the picture is saved.
        case "$outputs $svg_file $csv_file $svg $csv" in
          'new a a link_to_a:a link_to_a:a') ;;
          'new a a '*link_to_a*) cmp right.svg work/a; rm work/a ;;
        esac

        test "$(contents)" = "$before" || { echo "$svg and $csv: a file changed"; exit 1; }
      else
        expect_exit 0 save_as "${svg%:*}" "${csv%:*}"
        cmp right.svg "work/$svg_file"
        cmp right.csv "work/$csv_file"
        cmp original.json work/job
      fi
    done
  done
done

# A device or a pipe loses nothing by taking both.
expect_exit 0 save_as /dev/null /dev/null
"$PROGRAM" original.json --svg /dev/stdout --csv /dev/stdout | cat > piped
cat right.svg right.csv out | cmp - piped

# However an output is out of reach, that's exit code 3.
set_up new
ln -s loop work/loop
for unwritable in sub missing/a job/a loop loop/a "$(printf '%0300d' 0)"; do
  expect_exit 3 save_as "$unwritable" b
  expect_exit 3 save_as a "$unwritable"
done
