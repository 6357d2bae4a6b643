<!doctype html>
<html lang="en">
<head>
  <meta charset="utf-8">
  <meta name="viewport" content="width=device-width, initial-scale=1">
  <title>Drawing on a Twisted Loop</title>
  <meta name="description" content="Draw along a paper band with a twist in it, then cut it and see where your picture ends up.">
  %SCRIPTS%
  %STYLES%
</head>
<body></body>
</html>
