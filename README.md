# Livestream Product Clip Store

An HTTP service that merges video segments from two redundant encoders, and keeps the stretches around product pitches after the rest of a stream expires.
