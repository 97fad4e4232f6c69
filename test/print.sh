#!/bin/sh
# Prints a deck's files from a browser, with its settings left alone, as a host would.
set -eu

if ! command -v chromium > /dev/null; then
  echo "Chromium isn't installed" > "$SKIP_FILE"
  exit 0
fi

# Expects the file to print as one page, of this many millimeters across and down.
expect_page() {
  rm -f page.pdf
  timeout 120 chromium --headless --no-sandbox --user-data-dir=profile \
    --disable-background-networking --print-to-pdf=page.pdf "file://$PWD/quiz/$1" > log 2>&1
  pages=$(grep -a '^/MediaBox' page.pdf | awk '{ printf "%.0fx%.0f", $4 * 25.4 / 72, $5 * 25.4 / 72 }')
  if [ "$pages" != "$2" ]; then
    echo "$1 printed on $pages mm, and not on $2" >&2
    exit 1
  fi
}

"$PROGRAM" --count 4 --seed 7 --out quiz > key
for side in front back; do
  expect_page "sheet-001-$side.svg" 297x210
  expect_page "card-001-$side.svg" 148x105
done

rm -r quiz
echo '6+4=4' > night.txt
"$PROGRAM" --plan night.txt --tables 4 --out quiz > key
expect_page round-01-tables-01.svg 297x210
