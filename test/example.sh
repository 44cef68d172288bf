#!/bin/sh
set -e
# Fits a copy of the larger example, and checks what real files show: their bytes and their modes.
example=$(dirname "$0")/../example
cp -R "$example/settings" .
chmod 640 settings/stock.env

# Runs the program, which has to exit with the first argument.
expect_exit() {
  wanted=$1
  shift
  code=0
  "$PROGRAM" settings --map "$example/calls.json" --times "$example/times.csv" "$@" || code=$?
  test "$code" = "$wanted"
}

expect_exit 3 --check
diff -r "$example/settings" settings

expect_exit 0
mkdir expected
fitted() { sed "$2" "$example/settings/$1" >"expected/$1"; }
fitted checkout.yaml 's/: 2s/: 430ms/; s/: 5s/: 1441ms/; s/: 1s/: 1519ms/; s/retries: 1/retries: 0/'
fitted payment.toml 's/= 400/= 147/'
fitted shipping.json 's/: 10,/: 1,/; s/: 3 /: 1 /'
fitted stock.env 's/=50/=85/'
diff -r expected settings
ls -l settings/stock.env | grep -q '^-rw-r-----'

expect_exit 0 --check

# A settings file that's a link is refused, and what it leads to is left alone.
cp "$example/settings/stock.env" settings/shared.env
ln -sf shared.env settings/stock.env
expect_exit 2
test -L settings/stock.env
cmp "$example/settings/stock.env" settings/shared.env

# The small example, which README.md shows, is fitted as it says there.
example=$example/small
rm -r settings
cp -R "$example/settings" .
expect_exit 0
printf 'PAYMENT_MS=2000\n' | cmp - settings/checkout.env
printf 'BANK_MS=1000\nBANK_RETRIES=1\n' | cmp - settings/payment.env
