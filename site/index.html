<!doctype html>
<html lang="en">
<head>
  <meta charset="utf-8">
  <meta name="viewport" content="width=device-width, initial-scale=1">
  <title>Written in Saturn’s Rings</title>
  <meta name="description" content="Write across Saturn’s rings, and watch your words wind into threads and gather again.">
  <meta name="theme-color" content="#05060f">
  %SCRIPTS%
  %STYLES%
</head>
<body></body>
</html>
