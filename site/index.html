<!doctype html>
<html lang="en">
<head>
  <meta charset="utf-8">
  <meta name="viewport" content="width=device-width, initial-scale=1">
  <title>The Secret Red Light</title>
  <meta name="description" content="Hunt words in dark water with a lamp that only you can see by. Each word you eat lights the letters around it for a rival squid.">
  <meta name="theme-color" content="#03060e">
  <link rel="icon" href="/icon.svg">
  %SCRIPTS%
  %STYLES%
</head>
<body></body>
</html>
