#!/usr/bin/env python3
"""Checks each route's work when Postgres last gathered statistics on an empty database."""
from any_statistics import Gathered, check_every_route

check_every_route(Gathered.WHEN_EMPTY)
