#!/usr/bin/env python3
"""Checks each route's work when Postgres has never gathered statistics."""
from any_statistics import Gathered, check_every_route

check_every_route(Gathered.NEVER)
