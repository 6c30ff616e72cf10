# Weekly parts order plan

A full-screen terminal program that turns weekly demand for finished goods into dated orders for
their parts.
