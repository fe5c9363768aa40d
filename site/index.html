<!doctype html>
<html lang="en">
<head>
  <meta charset="utf-8">
  <meta name="viewport" content="width=device-width, initial-scale=1">
  <title>The Face in the Gong</title>
  <meta name="description" content="A hundred thousand flecks of bronze show a sour gong as a writhing mask, which grows still as it is tuned.">
  <meta name="theme-color" content="#0d0b0a">
  %SCRIPTS%
  %STYLES%
</head>
<body></body>
</html>
