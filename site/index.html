<!doctype html>
<html lang="en">
<head>
  <meta charset="utf-8">
  <meta name="viewport" content="width=device-width, initial-scale=1">
  <title>Why Is This Still Alive</title>
  <meta name="description" content="Follow the references in a memory snapshot back to their roots, and see what cutting them would free.">
  %SCRIPTS%
  %STYLES%
</head>
<body></body>
</html>
