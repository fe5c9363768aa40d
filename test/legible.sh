#!/bin/sh
exec test/playback.py test/playback/legible.js
