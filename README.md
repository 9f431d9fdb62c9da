# Asset label symbol table

A library that stores the hostnames, models and locations of an inventory's assets as small identifiers, and a driver for it. SPEC.md has the details.
