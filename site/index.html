<!doctype html>
<html lang="en">
<head>
  <meta charset="utf-8">
  <meta name="viewport" content="width=device-width, initial-scale=1">
  <title>Matching Glass Finder</title>
  <meta name="description" content="Find a glass that shrinks in step with the material that it will be bonded to.">
  <link rel="icon" href="/icon.svg">
  %SCRIPTS%
  %STYLES%
</head>
<body></body>
</html>
