#!/bin/sh
exec speed/run.sh shapes 600
