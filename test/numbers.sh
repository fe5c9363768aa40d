#!/bin/sh
exec test/playback.py test/playback/numbers.js
