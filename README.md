# edition

Runs a newspaper edition's production steps, and recovers them after a crash.
