# Editions of a Satellite Mosaic

An HTTP service that drafts and publishes which satellite scene supplies each cell of a map.
