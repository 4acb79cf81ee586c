#!/bin/sh
exec speed/run.sh families 500
