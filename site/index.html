<!doctype html>
<html lang="en">
<head>
  <meta charset="utf-8">
  <meta name="viewport" content="width=device-width, initial-scale=1">
  <title>Bathtub Harbor</title>
  <meta name="description" content="Build a toy harbor in a bath, and calm the waves for the boats.">
  %SCRIPTS%
  %STYLES%
</head>
<body></body>
</html>
