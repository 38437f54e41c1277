#!/bin/sh
set -eu

mkdir site
"$PROGRAM" site status | grep -qx 'live: none'
