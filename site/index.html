<!doctype html>
<html lang="en">
<head>
  <meta charset="utf-8">
  <meta name="viewport" content="width=device-width, initial-scale=1">
  <title>A Fourth Way to Turn</title>
  <meta name="description" content="Walk through a four-dimensional sculpture park one slice at a time, and step around the walls of sealed rooms.">
  <link rel="icon" href="/icon.svg">
  %SCRIPTS%
  %STYLES%
</head>
<body></body>
</html>
