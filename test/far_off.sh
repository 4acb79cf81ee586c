#!/bin/sh
exec speed/run.sh far_off 600
