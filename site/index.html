<!doctype html>
<html lang="en">
<head>
  <meta charset="utf-8">
  <meta name="viewport" content="width=device-width, initial-scale=1">
  <title>Before There Were Birds</title>
  <meta name="description" content="Churn a world out of a white sea, in a creation myth whose narrator has words only for what you have made.">
  %SCRIPTS%
  %STYLES%
</head>
<body></body>
</html>
