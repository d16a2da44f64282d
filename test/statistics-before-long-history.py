#!/usr/bin/env python3
"""Checks each route's work when Postgres last gathered statistics as a long history began."""
from any_statistics import Gathered, check_every_route

check_every_route(Gathered.BEFORE_LONG_HISTORY)
