#!/bin/sh
exec test/playback.py test/playback/user_name.js
