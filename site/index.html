<!doctype html>
<html lang="en">
<head>
  <meta charset="utf-8">
  <meta name="viewport" content="width=device-width, initial-scale=1">
  <title>The Order of the Crown</title>
  <meta name="description" content="Rebuild a royal family tree from who reigned, who died and a few scraps of court gossip.">
  <link rel="icon" href="crown.svg">
  %SCRIPTS%
  %STYLES%
</head>
<body></body>
</html>
