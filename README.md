# Road Roughness Sectioner

An HTTP service on Postgres that splits surveyed roads into sections of like roughness, by the
cumulative difference method.
