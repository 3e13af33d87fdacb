<!doctype html>
<html lang="en">
<head>
  <meta charset="utf-8">
  <meta name="viewport" content="width=device-width, initial-scale=1">
  <title>Kindly Meet Me Halfway</title>
  <meta name="description" content="A platform game for cargo ships that cannot jump.">
  <meta name="theme-color" content="#12408a">
  <link rel="icon" href="/icon.svg">
  %SCRIPTS%
  %STYLES%
</head>
<body></body>
</html>
