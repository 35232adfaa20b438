<!doctype html>
<html lang="en">
<head>
  <meta charset="utf-8">
  <meta name="viewport" content="width=device-width, initial-scale=1">
  <title>Freezer Logger Dump Reader</title>
  <meta name="description" content="Paste the hex dump from a freezer’s logger, and see how long the room was too warm and what can’t be known.">
  <link rel="icon" href="/icon.svg">
  %SCRIPTS%
  %STYLES%
</head>
<body></body>
</html>
