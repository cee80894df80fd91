<!doctype html>
<html lang="en">
<head>
  <meta charset="utf-8">
  <meta name="viewport" content="width=device-width, initial-scale=1">
  <title>Plants That Breathe at Night</title>
  <meta name="description" content="Keep succulents that store air overnight, and learn their rhythms from a cutaway of their leaves.">
  <link rel="icon" href="/icon.svg">
  %SCRIPTS%
  %STYLES%
</head>
<body></body>
</html>
