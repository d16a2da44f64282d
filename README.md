# Redesign After Ordering

An HTTP service on Postgres that compares a robot cell's revised parts list with the purchases already under way, and drafts the amendments, cancellations and returns that are needed.
