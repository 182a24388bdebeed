# Parcel by Acquaintance

An HTTP service for a slow office game, in which players forward imaginary parcels through an
invented firm, from one acquaintance to the next. SPEC.md describes it.
