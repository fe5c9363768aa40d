#!/bin/sh
exec test/playback.py test/playback/whole_address.js
