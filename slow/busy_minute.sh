#!/bin/sh
# Keeps a log busy from four cores for a whole minute. Run it from the project's top.
exec stet run test/busy_cores.stet -- 60
