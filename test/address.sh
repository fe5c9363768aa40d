#!/bin/sh
exec test/playback.py test/playback/address.js
