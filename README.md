# Quechua Suffix Chains

An HTTP service on Postgres that takes long Quechua words apart, and shows court interpreters where
two readings would change the testimony.
