#!/bin/sh
exec speed/run.sh repeats 600
