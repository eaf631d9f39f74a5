<!doctype html>
<html lang="en">
<head>
  <meta charset="utf-8">
  <meta name="viewport" content="width=device-width, initial-scale=1">
  <title>The Baas Have It</title>
  <meta name="description" content="You are one sheep with one button. Time a bleat, and elect your sheepdog.">
  <meta name="theme-color" content="#14468f">
  <link rel="icon" href="/icon.svg">
  %SCRIPTS%
  %STYLES%
</head>
<body></body>
</html>
