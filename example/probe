#!/bin/sh
# Stands in for a real health check, which would ask the collector for a fresh reading.
echo "$SAFE_OFFLINE_COLLECTOR is healthy"
