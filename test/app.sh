#!/bin/sh
# Runs an app's whole load, whose early positions are beyond the oracle, and compares the digests of
# its advice with those from before the solver was tuned. It also fails if the search has to look at
# many more positions, which is how a shortcut that has stopped working would show.
set -eu

folder=$(mktemp -d)
trap 'rm -r "$folder"' EXIT
stet build bench/app.stet -o "$folder/app" > /dev/null
"$folder/app" > "$folder/report"
cat "$folder/report"

awk '/turns/ { print $NF }' "$folder/report" > "$folder/digests"
diff - "$folder/digests" <<END
02af4a345952825d
d0b5b7c2e3c15dd7
4222c764216e7906
bb6aa3535aba9ea8
f838cdab94134e10
a82d4ccba883c362
783ed04453eb0ae2
END

# It takes 6.3 million.
positions=$(tr -d , < "$folder/report" | awk '/turns/ { total += $(NF - 4) } END { print total }')
echo "$positions positions"
[ "$positions" -le 7000000 ]
