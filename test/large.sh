#!/bin/sh
exec speed/run.sh large 300
