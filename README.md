# Directions through a turned map

An experiment relay that pairs a guide with a walker whose map is rotated or mirrored.
