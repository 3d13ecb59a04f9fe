# strata
A map from paths to values, made of read-only layers under one writable layer.
