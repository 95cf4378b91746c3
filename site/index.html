<!doctype html>
<html lang="en">
<head>
  <meta charset="utf-8">
  <meta name="viewport" content="width=device-width, initial-scale=1">
  <title>Concordance With a Second Look</title>
  <meta name="description" content="Label a word’s senses in context, and see when a pattern comes mostly from one text.">
  %SCRIPTS%
  %STYLES%
</head>
<body></body>
</html>
