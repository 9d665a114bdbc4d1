#!/bin/sh
# A report that can't be written has to be an error.
if [ ! -w /dev/full ]; then
  echo "there's no /dev/full" > "$SKIP_FILE"
  exit 0
fi

printf 'nodes 2\nsteps 1\nwork 1 wait all\n' | "$PROGRAM" - > /dev/full 2> message
[ $? -eq 3 ] && grep -q '^lineup: the report is incomplete: ' message
