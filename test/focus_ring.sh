#!/bin/sh
exec test/playback.py test/playback/focus_ring.js
