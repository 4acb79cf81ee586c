#!/bin/sh
exec speed/run.sh parallels 600
