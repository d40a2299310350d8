<!doctype html>
<html lang="en">
<head>
  <meta charset="utf-8">
  <meta name="viewport" content="width=device-width, initial-scale=1">
  <title>The Swarm Makes Up Its Mind</title>
  <meta name="description" content="Two scout bees campaign for different nests. Start dances, silence rivals and win the swarm.">
  <link rel="icon" href="/icon.svg">
  %SCRIPTS%
  %STYLES%
</head>
<body></body>
</html>
