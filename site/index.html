<!doctype html>
<html lang="en">
<head>
  <meta charset="utf-8">
  <meta name="viewport" content="width=device-width, initial-scale=1">
  <title>What Failing Builds Share</title>
  <meta name="description" content="Find what unrepeatable builds have in common, in an archive of made-up packages.">
  %SCRIPTS%
  %STYLES%
</head>
<body></body>
</html>
