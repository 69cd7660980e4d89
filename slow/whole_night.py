#!/usr/bin/env python3
"""Times $PROGRAM on 288 frames of 26 megapixels, which take 15 GB in a temporary folder."""
import os
import sys
import tempfile

sys.path.insert(0, os.path.join(os.path.dirname(__file__), "..", "test"))
import sky

weathers = sky.night() * 12
with tempfile.TemporaryDirectory() as folder:
    paths = [path for path, _ in sky.write_night(folder, sky.Camera(6248, 4176), weathers)]
    for _ in range(3):
        sky.check_verdicts(sky.cull(folder, paths), weathers)
