# Chance of a Generation Shortfall

A command that builds an exact table of available generating capacity, and finds the least risky week to take a unit out for maintenance.
