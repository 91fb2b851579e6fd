#!/bin/sh
# A report that can't be written mustn't look like a success.
if [ ! -c /dev/full ]; then
  echo "this system has no /dev/full" > "$SKIP_FILE"
  exit 0
fi

"$PROGRAM" < /dev/null > /dev/full 2> errors
[ $? -eq 3 ] && grep -q "^junction: output was lost: " errors
