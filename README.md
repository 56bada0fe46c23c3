# Pump Spares Within Reach

An HTTP service on Postgres that tracks hand pump parts in village shops.
