#!/bin/sh
# Takes an export through the built program and back.
set -eu

mkdir export
cat > export/users.jsonl <<'END'
{"id":1,"zip":"02134","nick":null,"tags":["b","a"]}
{"id":2,"zip":90210,"tags":[]}
{"id":3,"zip":""}
END

"$PROGRAM" convert export --out db
"$PROGRAM" rebuild db --out back
diff -r export back

if "$PROGRAM" convert export --out db 2> err; then
  echo "the output folder was overwritten"
  exit 1
fi
grep -q 'already exists' err
