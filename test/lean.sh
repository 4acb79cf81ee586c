#!/bin/sh
exec speed/run.sh lean 600
