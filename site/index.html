<!doctype html>
<html lang="en">
<head>
  <meta charset="utf-8">
  <meta name="viewport" content="width=device-width, initial-scale=1">
  <title>The Broken Ogham Stone</title>
  <meta name="description" content="Stack and turn the fragments of a broken stone until its ogham strokes answer the clue.">
  <meta name="theme-color" content="#0d1526">
  <link rel="icon" href="icon.svg" type="image/svg+xml">
  %SCRIPTS%
  %STYLES%
</head>
<body></body>
</html>
