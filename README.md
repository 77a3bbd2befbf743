# Shared funding round model

A TCP server that recalculates who will own a company as founders and investors change a proposed
funding round.
