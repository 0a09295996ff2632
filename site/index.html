<!doctype html>
<html lang="en">
<head>
  <meta charset="utf-8">
  <meta name="viewport" content="width=device-width, initial-scale=1">
  <title>The Memory Sweeper</title>
  <meta name="description" content="An arcade game for programmers. Drift a street sweeper through a running program's memory, and collect only the garbage.">
  <meta name="theme-color" content="#0c0f19">
  <link rel="icon" href="/icon.svg">
  %SCRIPTS%
  %STYLES%
</head>
<body></body>
</html>
