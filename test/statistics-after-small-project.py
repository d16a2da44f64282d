#!/usr/bin/env python3
"""Checks each route's work when Postgres last gathered statistics after one small project."""
from any_statistics import Gathered, check_every_route

check_every_route(Gathered.AFTER_SMALL_PROJECT)
