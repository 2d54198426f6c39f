#!/bin/bash
# Runs README.md's example against the built server, and checks what its author and reader are sent.
set -eu
coproc AUTHORS=ann:ann-0123456789abcdef exec "$PROGRAM" --listen "127.0.0.1:$PORT"
server=$COPROC_PID
trap 'kill "$server"; wait "$server"' EXIT
read -r -t 60 _listening <&"${COPROC[0]}"

sed -n '/^```bash$/,/^```$/{/^```/d;s/7000/'"$PORT"'/g;s/timeout 1 /timeout 3 /;p}' \
  "$(dirname "$0")/../README.md" > example.sh
bash example.sh > shown

# Leave out checksums, tokens and JSON.
diff <(sed -E 's/ [0-9a-f]{32,}//g; s/ ?\{.*//; /^$/d' shown) - <<END
OK
OK
OK
OK
OK 1
OK
SCENE
OK
PIECE 0 4
hall
OK
PIECE 0 6
garden
OK 1
END
